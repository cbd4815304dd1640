Your signature ranks 5,9,7,1,8,5,3,6,2,4.
                          ⣼⡄
                         ⣼⣿⣿⡄
                        ⣰⣿⣿⣿⣿⡄
                       ⢠⣿⣿⣿⣿⣿⣿⡄       ⡀
                      ⢠⣿⣿⣿⣿⣿⣿⣿⣿⣄    ⢀⣾⣿⣷⣦⣄⣀⣀  ⢀⣠⣴⣦⡀      ⡀
                      ⢸⣿⣿⣿⣿⣿⣿⣿⣿⣿⣷⡀ ⣴⣿⣿⣿⣿⣿⣿⣿⣿⣿⣿⣿⣿⣿⣿⣿⣦⡀ ⣀⣴⣿⡇
                      ⢸⣿⣿⣿⣿⣿⣿⣿⣿⣿⣿⣿⣾⣿⣿⣿⣿⣿⣿⣿⣿⣿⣿⣿⣿⣿⣿⣿⣿⣿⣿⣾⣿⣿⣿⡇

No match in 0 points of range 1. Try fewer points or another --seed.
