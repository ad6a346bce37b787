k.|h¶*—òE¶Q>	Ç«:„s³Ø