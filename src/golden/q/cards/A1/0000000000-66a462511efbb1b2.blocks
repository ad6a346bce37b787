alli½¥4e)‡βΆÒάdΌ)ay, wΎal2a	CWξο`Αλ–•nall·αFνγΪΠ›