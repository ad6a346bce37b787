alliL$“ф>mњunch]”VhТNЬccvpибьюєэG-@I5ґЌтђЮ =OB9Цwp3х