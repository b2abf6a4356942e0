figure,from,to
Big Dipper,Alkaid,Mizar A
Big Dipper,Mizar A,Alioth
Big Dipper,Alioth,Megrez
Big Dipper,Megrez,Dubhe
Big Dipper,Dubhe,Merak
Big Dipper,Merak,Phecda
Big Dipper,Phecda,Megrez
