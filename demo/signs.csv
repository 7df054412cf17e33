entry,region,phase,right handshape,right place,right movement,left handshape,left place,left movement,face expression
APRENDER,,1,S,forehead,open and close,-,-,-,neutral
SÁBADO,,1,S,mouth,open and close,-,-,-,neutral
LARANJA,,1,S,mouth,open and close,-,-,-,neutral
OUVIR,,1,-,-,-,S,left ear,open and close,neutral
AMAR,,1,S,chest,open and close,-,-,-,
QUEIJO,,1,L,chin,tap,-,-,-,neutral
PEDRA,,1,P,chin,tap,-,-,-,neutral
TRABALHAR,,1,L,in front,back and forth,L,in front,back and forth,neutral
TELEVISÃO,,1,L,in front,up and down,L,in front,up and down,neutral
TRISTE,,1,Y,chin,hold,-,-,-,sad
DESCULPA,,1,Y,chin,hold,-,-,-,pleading
MÃE,RJ,1,index,nose,tap,-,-,-,neutral
MÃE,RS,1,index,right cheek,tap,-,-,-,neutral
MÃE,SP,1,A,right cheek,stroke,-,-,-,neutral
MÃE,SP,2,S,mouth,tap,-,-,-,neutral
PAI,SP,1,C,chin,stroke,-,-,-,neutral
PAI,SP,2,S,mouth,tap,-,-,-,neutral
SABER,,1,index,forehead,tap,-,-,-,neutral
