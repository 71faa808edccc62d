id,name
007,Ann
008,Bo
009,Cy
010,Di
