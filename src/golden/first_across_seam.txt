Your signature ranks 3,2,2,2,6,5,7,4,1.
                                               ⣠⣾⣦
                                       ⣰⣿⣶⣤⣀⢀⣴⣿⣿⣿⣿⣷⡄
                                      ⣰⣿⣿⣿⣿⣿⣿⣿⣿⣿⣿⣿⣿⣿⣦
                                     ⣰⣿⣿⣿⣿⣿⣿⣿⣿⣿⣿⣿⣿⣿⣿⣿⣷⡀
                      ⣶⣤⣀           ⣰⣿⣿⣿⣿⣿⣿⣿⣿⣿⣿⣿⣿⣿⣿⣿⣿⣿⣿⣄
                      ⣿⣿⣿⣿⣶⣶⣶⣶⣶⣶⣶⣶⣶⣶⣿⣿⣿⣿⣿⣿⣿⣿⣿⣿⣿⣿⣿⣿⣿⣿⣿⣿⣿⣿⣧⡀
                      ⣿⣿⣿⣿⣿⣿⣿⣿⣿⣿⣿⣿⣿⣿⣿⣿⣿⣿⣿⣿⣿⣿⣿⣿⣿⣿⣿⣿⣿⣿⣿⣿⣿⣿⣿⣷

Found 1 match in 600,000 points of range 5.

Match 1 starts at point 262,140.
                                       ⢀⣄⡀    ⢀⣤⣾⣆           ⢀⡦⣀
                                      ⢠⣾⣿⣿⣷⣤⣠⣶⣿⣿⣿⣿⣧⡀         ⡎⡀⠂⡑⠤⡀            ⢀
                                     ⣴⣿⣿⣿⣿⣿⣿⣿⣿⣿⣿⣿⣿⣿⣿⣄       ⡜⠂⡀⠂⡀⠂⡈⠢⡀         ⢀⠎
⣀⣀⣀⣀⣀⣀⣀⣀⣀⣀⣀⣀⣀⣀⣀⣀⣀⣀⣀⣀⣀⣀⣀⣀⣀⣀⣀⣀⣀⣀⣀⣀⣀⣀⣀⣀⣾⣿⣿⣿⣿⣿⣿⣿⣿⣿⣿⣿⣿⣿⣿⣿⣿⣦⡀    ⡰⡁⠂⡀⠂⡀⠂⡀⠂⡈⠢⡀      ⢀⡎⠂
⡀⠂⡀⠂⡀⠂⡀⠂⡀⠂⡀⠂⡀⠂⡀⠂⡀⠂⡀⠂⡀⠂⣿⣿⣿⣿⣿⣿⣿⣿⣿⣿⣿⣿⣿⣿⣿⣿⣿⣿⣿⣿⣿⣿⣿⣿⣿⣿⣿⣿⣿⣿⣿⣿⣿⣦  ⢰⠃⡀⠂⡀⠂⡀⠂⡀⠂⡀⠂⡈⠢⡀   ⢀⠎⡀⠂
⡀⠂⡀⠂⡀⠂⡀⠂⡀⠂⡀⠂⡀⠂⡀⠂⡀⠂⡀⠂⡀⠂⣿⣿⣿⣿⣿⣿⣿⣿⣿⣿⣿⣿⣿⣿⣿⣿⣿⣿⣿⣿⣿⣿⣿⣿⣿⣿⣿⣿⣿⣿⣿⣿⣿⣿⣷⣤⡃⠂⡀⠂⡀⠂⡀⠂⡀⠂⡀⠂⡀⠂⡈⠢⡀⢀⡎⠂⡀⠂
⡀⠂⡀⠂⡀⠂⡀⠂⡀⠂⡀⠂⡀⠂⡀⠂⡀⠂⡀⠂⡀⠂⣿⣿⣿⣿⣿⣿⣿⣿⣿⣿⣿⣿⣿⣿⣿⣿⣿⣿⣿⣿⣿⣿⣿⣿⣿⣿⣿⣿⣿⣿⣿⣿⣿⣿⣿⣿⡀⠂⡀⠂⡀⠂⡀⠂⡀⠂⡀⠂⡀⠂⡀⠂⡈⠊⡀⠂⡀⠂
Heights in meters: 3519 3518 3518 3518 3636 3597 3659 3539 3445
