name,length,thickness,arch,eyes,side
main-a,1250,8,156,yes,left
a-2,900,8,85,,left
a-3,560,8,35,,left
main-b,1248,8,148,yes,right
b-2,900,8,82,,right
b-3,560,8,34,,right
volga-2,700,7,62,,
volga-3,610,6.5,46,,
