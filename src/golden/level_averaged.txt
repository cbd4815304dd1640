Your signature ranks 1,1,1,1,1,1,1,1,1,1.






                      ⢰⣶⣶⣶⣶⣶⣶⣶⣶⣶⣶⣶⣶⣶⣶⣶⣶⣶⣶⣶⣶⣶⣶⣶⣶⣶⣶⣶⣶⣶⣶⣶⣶⣶⣶⡆

Found 1,759 matches in 200,000 points of range 1.

Match 1 starts at point 22,492. Likeness 100.0%.
⢀⡠⡔⠊⡑⠢⣄⡀
⡁⠂⡀⠂⡀⠂⡀⠊⣢
⡀⠂⡀⠂⡀⠂⡀⠂⡀⠓⣄
⡀⠂⡀⠂⡀⠂⡀⠂⡀⠂⡈⠢⡤⠤⡤⠤⣀
⡀⠂⡀⠂⡀⠂⡀⠂⡀⠂⡀⠂⡀⠂⡀⠂⡀⠋⡒⢄
⡀⠂⡀⠂⡀⠂⡀⠂⡀⠂⡀⠂⡀⠂⡀⠂⡀⠂⡀⠂⡑⢄
⡀⠂⡀⠂⡀⠂⡀⠂⡀⠂⡀⠂⡀⠂⡀⠂⡀⠂⡀⠂⡀⠂⣱⣶⣶⣶⣶⣶⣶⣶⣶⣶⣶⣶⣶⣶⣶⣶⣶⣶⣶⣶⣶⣶⣶⣶⣶⣶⣶⣶⣶⣶⣶⣶⣶⣶⣶⡖⡒⠒⡒⠒⡒⠒⡒⠒⡒⠒⡒⠒⡒⠒⡒⠒⡒⠒⡒⠒⡒⠒
Heights in meters: 0 0 0 0 0 0 0 0 0 0
