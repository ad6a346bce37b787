shan|Ä&kØoŞ