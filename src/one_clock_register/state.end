
18425949 18070 11 4 13654
