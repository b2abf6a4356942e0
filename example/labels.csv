star,text
Mizar A,Mizar
Groombridge 1830,A runaway star
