n p'wCëÿ+)¤-unch‹2Ù“A´µïl:*wã¡¹½ÑV=Þimay€Ù±ÿ`-