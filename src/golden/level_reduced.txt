No match at 32 points, so your scribble is reduced to 16.
Your signature ranks 1,1,1,1,1,1,1,1,1,1,1,1,1,1,1,1.






                     ⢰⣶⣶⣶⣶⣶⣶⣶⣶⣶⣶⣶⣶⣶⣶⣶⣶⣶⣶⣶⣶⣶⣶⣶⣶⣶⣶⣶⣶⣶⣶⣶⣶⣶⣶⣶⣶⡆

Found 1,705 matches in 200,000 points of range 1.
