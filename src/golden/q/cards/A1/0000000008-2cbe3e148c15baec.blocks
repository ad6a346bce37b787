w)}%Uám´ÿ"F_o|JI7ï…‰$¥ÉG