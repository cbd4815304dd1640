Your signature ranks 5,9,7,1,8,5,3,6,2,4.
                          ⣼⡄
                         ⣼⣿⣿⡄
                        ⣰⣿⣿⣿⣿⡄
                       ⢠⣿⣿⣿⣿⣿⣿⡄       ⡀
                      ⢠⣿⣿⣿⣿⣿⣿⣿⣿⣄    ⢀⣾⣿⣷⣦⣄⣀⣀  ⢀⣠⣴⣦⡀      ⡀
                      ⢸⣿⣿⣿⣿⣿⣿⣿⣿⣿⣷⡀ ⣴⣿⣿⣿⣿⣿⣿⣿⣿⣿⣿⣿⣿⣿⣿⣿⣦⡀ ⣀⣴⣿⡇
                      ⢸⣿⣿⣿⣿⣿⣿⣿⣿⣿⣿⣿⣾⣿⣿⣿⣿⣿⣿⣿⣿⣿⣿⣿⣿⣿⣿⣿⣿⣿⣿⣾⣿⣿⣿⡇

Match at point 970,343,838 of range 1. Likeness 88.4%.
⡤⠤⡤⠤⣄      ⢀⡠⠤⡔⠒⡒⠢⡤⢄     ⣠⣾⣷⣦⣄⡀
⡀⠂⡀⠂⡀⠓⡢⡀⣀⠔⡊⠃⡀⠂⡀⠂⡀⠂⡀⠂⡑⠢⡀⣠⣾⣿⣿⣿⣿⣿⣿⣦    ⢀⣴⣷⣦⣄⡀      ⢀⡀
⡀⠂⡀⠂⡀⠂⡀⠊⡀⠂⡀⠂⡀⠂⡀⠂⡀⠂⡀⠂⡀⠂⣸⣿⣿⣿⣿⣿⣿⣿⣿⣿⣷⡄ ⣠⣿⣿⣿⣿⣿⣿⣿⣿⣶⣶⣾⣿⣿⣿⣷⣦⣀ ⣀⣤⣴⡦⣄    ⣀⡤⢄⡀
⡀⠂⡀⠂⡀⠂⡀⠂⡀⠂⡀⠂⡀⠂⡀⠂⡀⠂⡀⠂⡀⠂⣸⣿⣿⣿⣿⣿⣿⣿⣿⣿⣿⣿⣾⣿⣿⣿⣿⣿⣿⣿⣿⣿⣿⣿⣿⣿⣿⣿⣿⣿⣿⣿⣿⣿⣿⡇⡀⠓⡢⠒⡉⠂⡀⠂⡈⠓⡢⡀
⡀⠂⡀⠂⡀⠂⡀⠂⡀⠂⡀⠂⡀⠂⡀⠂⡀⠂⡀⠂⡀⠂⣸⣿⣿⣿⣿⣿⣿⣿⣿⣿⣿⣿⣿⣿⣿⣿⣿⣿⣿⣿⣿⣿⣿⣿⣿⣿⣿⣿⣿⣿⣿⣿⣿⣿⣿⡇⡀⠂⡀⠂⡀⠂⡀⠂⡀⠂⡀⠓⣄
⡀⠂⡀⠂⡀⠂⡀⠂⡀⠂⡀⠂⡀⠂⡀⠂⡀⠂⡀⠂⡀⠂⣸⣿⣿⣿⣿⣿⣿⣿⣿⣿⣿⣿⣿⣿⣿⣿⣿⣿⣿⣿⣿⣿⣿⣿⣿⣿⣿⣿⣿⣿⣿⣿⣿⣿⣿⡇⡀⠂⡀⠂⡀⠂⡀⠂⡀⠂⡀⠂⡀⠣⣀
⡀⠂⡀⠂⡀⠂⡀⠂⡀⠂⡀⠂⡀⠂⡀⠂⡀⠂⡀⠂⡀⠂⣸⣿⣿⣿⣿⣿⣿⣿⣿⣿⣿⣿⣿⣿⣿⣿⣿⣿⣿⣿⣿⣿⣿⣿⣿⣿⣿⣿⣿⣿⣿⣿⣿⣿⣿⡇⡀⠂⡀⠂⡀⠂⡀⠂⡀⠂⡀⠂⡀⠂⡀⠋⡉⠒⡒⠊⡉⠋
Heights in meters: 1576 1592 1584 1567 1585 1576 1574 1579 1568 1575
