Your signature ranks 4,8,6,1,7,4,3,5,2,9.
                                                        ⢠⡇
                                                        ⣾⡇
                                                       ⣸⣿⡇
                                                      ⢠⣿⣿⡇
                                                      ⣾⣿⣿⡇
                      ⢠⣴⣶⣾⣿⣿⣿⣶⣶⣤⣀  ⢀⣠⣴⣶⣶⣤⣤⣤⣀⣀ ⢀⣀⣠⣤⣄⣀⡀⣸⣿⣿⣿⡇
                      ⢸⣿⣿⣿⣿⣿⣿⣿⣿⣿⣿⣿⣾⣿⣿⣿⣿⣿⣿⣿⣿⣿⣿⣿⣿⣿⣿⣿⣿⣿⣿⣿⣿⣿⣿⡇

No match in 200,000 points of range 1. Try fewer points or another --seed.
