name,length,thickness,arch,eyes,note
chevy-main-a,1470,7.0,185,yes,the car's own; tired
chevy-main-b,1468,7.0,170,yes,the car's own; more tired
chevy-2,1280,6.5,135,,
chevy-3,1010,6.5,88,,
chevy-4,700,6.5,40,,
volga-1,1350,7.0,190,,
volga-2,1200,7.0,152,,
volga-3,980,7.0,104,,
volga-4,720,7.0,58,,
moskvich-1,1180,6.0,160,,
moskvich-2,900,6.0,96,,
moskvich-3,620,6.0,47,,
uaz-1,1400,7.5,205,,
uaz-2,1150,7.5,140,,
uaz-3,860,7.5,80,,
uaz-4,540,7.5,33,,
jeep-1,1060,5.5,130,,
jeep-2,780,5.5,72,,
truck-1,1100,10.0,70,,
truck-2,650,10.0,22,,
