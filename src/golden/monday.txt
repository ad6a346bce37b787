allin p'unchay, wayqey, imaynalla kashanki
