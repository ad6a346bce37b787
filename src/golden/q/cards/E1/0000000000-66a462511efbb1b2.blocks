alliìƒÇ7˜žuz"&$Üy9àÎmwayqIik+*¦u
	¯%DhõrMÿ†;åŽ´¶