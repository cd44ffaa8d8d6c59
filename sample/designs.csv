name,size,style,subject,minutes
Rising koi,24,japanese/irezumi,animal/fish/koi,300
Pond pair,12,japanese/irezumi,animal/fish/koi,110
Ink goldfish,9,japanese/sumi-e,animal/fish/goldfish,70
Brush koi,10,japanese/sumi-e,animal/fish/koi,90
Crane in reeds,10,japanese/irezumi,animal/bird/crane,120
Coiled dragon,11,japanese/irezumi,myth/dragon,240
Maple leaves,8,japanese/irezumi,plant/tree/maple,60
Sailor swallow,7,traditional/american,animal/bird/swallow,50
Dagger and rose,14,traditional/american,plant/flower/rose,150
One-line koi,6,fine line,animal/fish/koi,35
Stippled moth,9,blackwork/dotwork,animal/insect/moth,100
