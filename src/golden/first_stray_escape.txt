Your signature ranks 1,2.
                                             ⢀⣤⣾
                                           ⣠⣴⣿⣿⣿
                                        ⢀⣤⣾⣿⣿⣿⣿⣿
                                      ⣀⣴⣿⣿⣿⣿⣿⣿⣿⣿
                                   ⢀⣠⣾⣿⣿⣿⣿⣿⣿⣿⣿⣿⣿
                                 ⣀⣴⣿⣿⣿⣿⣿⣿⣿⣿⣿⣿⣿⣿⣿
                                ⣾⣿⣿⣿⣿⣿⣿⣿⣿⣿⣿⣿⣿⣿⣿⣿

Found 404 matches in 1,000 points of range 1.
