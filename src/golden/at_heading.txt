Your signature ranks 5,9,7,1,8,5,3,6,2,4.
                         ⢀⣾⣶⣄         ⡀
                        ⣠⣿⣿⣿⣿⣿⣦      ⢰⣿⣆
                       ⣴⣿⣿⣿⣿⣿⣿⣿⣇    ⢠⣿⣿⣿⣷⡀      ⢠⣦
                      ⢸⣿⣿⣿⣿⣿⣿⣿⣿⣿⡆   ⣾⣿⣿⣿⣿⣿⣦⣀   ⣰⣿⣿⣧⡀
                      ⢸⣿⣿⣿⣿⣿⣿⣿⣿⣿⣿⡀ ⣸⣿⣿⣿⣿⣿⣿⣿⣿⣷⣄⣾⣿⣿⣿⣿⣷⡄  ⣠⣶⡇
                      ⢸⣿⣿⣿⣿⣿⣿⣿⣿⣿⣿⣷⢰⣿⣿⣿⣿⣿⣿⣿⣿⣿⣿⣿⣿⣿⣿⣿⣿⣿⣿⣴⣿⣿⣿⡇
                      ⢸⣿⣿⣿⣿⣿⣿⣿⣿⣿⣿⣿⣿⣿⣿⣿⣿⣿⣿⣿⣿⣿⣿⣿⣿⣿⣿⣿⣿⣿⣿⣿⣿⣿⣿⡇

Match at point 168,908,108 of range 1.
                         ⣠⣾⣷⣦⣄⡀      ⢀⣄
⣀          ⡠⣄⡀         ⣠⣾⣿⣿⣿⣿⣿⣿⣆    ⢀⣾⣿⣷⣦⡀       ⡀
⡀⠋⡑⠢⣄     ⡔⠃⡀⠊⡑⠢⡀    ⡠⣺⣿⣿⣿⣿⣿⣿⣿⣿⣿⣧  ⣠⣿⣿⣿⣿⣿⣿⣷⣶⣤⣀⣤⣶⣿⣿⣦⣄   ⢀⣠⡤⣀
⡀⠂⡀⠂⡀⠓⡄ ⢀⠎⡀⠂⡀⠂⡀⠂⡈⠓⣄⢀⡔⠃⣸⣿⣿⣿⣿⣿⣿⣿⣿⣿⣿⣷⣰⣿⣿⣿⣿⣿⣿⣿⣿⣿⣿⣿⣿⣿⣿⣿⣿⣿⣷⣴⣾⣿⣿⡇⡀⠋⡒⢄     ⡠⣢         ⡠⠊
⡀⠂⡀⠂⡀⠂⡈⠢⡃⠂⡀⠂⡀⠂⡀⠂⡀⠂⡀⠃⡀⠂⣸⣿⣿⣿⣿⣿⣿⣿⣿⣿⣿⣿⣿⣿⣿⣿⣿⣿⣿⣿⣿⣿⣿⣿⣿⣿⣿⣿⣿⣿⣿⣿⣿⣿⣿⡇⡀⠂⡀⠂⡑⢄ ⢀⡜⠂⡀⠳⡀     ⡠⠊⡀⠂
⡀⠂⡀⠂⡀⠂⡀⠂⡀⠂⡀⠂⡀⠂⡀⠂⡀⠂⡀⠂⡀⠂⣸⣿⣿⣿⣿⣿⣿⣿⣿⣿⣿⣿⣿⣿⣿⣿⣿⣿⣿⣿⣿⣿⣿⣿⣿⣿⣿⣿⣿⣿⣿⣿⣿⣿⣿⡇⡀⠂⡀⠂⡀⠂⡑⠃⡀⠂⡀⠂⡘⢄ ⢀⡔⠊⡀⠂⡀⠂
⡀⠂⡀⠂⡀⠂⡀⠂⡀⠂⡀⠂⡀⠂⡀⠂⡀⠂⡀⠂⡀⠂⣸⣿⣿⣿⣿⣿⣿⣿⣿⣿⣿⣿⣿⣿⣿⣿⣿⣿⣿⣿⣿⣿⣿⣿⣿⣿⣿⣿⣿⣿⣿⣿⣿⣿⣿⡇⡀⠂⡀⠂⡀⠂⡀⠂⡀⠂⡀⠂⡀⠊⡊⠃⡀⠂⡀⠂⡀⠂
Heights in meters: 1431 1457 1445 1409 1451 1431 1422 1436 1414 1427
