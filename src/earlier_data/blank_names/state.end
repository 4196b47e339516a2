
810391886 23418 43 2 4650
