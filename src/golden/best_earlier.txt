Your signature ranks 1,2,3.
                                                 ⢀⣠⣴⣾⡇
                                             ⣀⣤⣴⣾⣿⣿⣿⣿⡇
                                         ⣀⣤⣶⣿⣿⣿⣿⣿⣿⣿⣿⣿⡇
                                    ⢀⣠⣴⣾⣿⣿⣿⣿⣿⣿⣿⣿⣿⣿⣿⣿⣿⡇
                                ⢀⣠⣴⣾⣿⣿⣿⣿⣿⣿⣿⣿⣿⣿⣿⣿⣿⣿⣿⣿⣿⡇
                            ⢀⣠⣴⣾⣿⣿⣿⣿⣿⣿⣿⣿⣿⣿⣿⣿⣿⣿⣿⣿⣿⣿⣿⣿⣿⡇
                          ⢰⣾⣿⣿⣿⣿⣿⣿⣿⣿⣿⣿⣿⣿⣿⣿⣿⣿⣿⣿⣿⣿⣿⣿⣿⣿⣿⡇

Found 3,587 matches in 20,000 points of range 11.

Match 1 starts at point 18,355. Likeness 100.0%.
                                                    ⢀⣀⣀⣀⣀⣀⣀⣀        ⢀⣀⣀⡠⡤⠤⡤⠒⡒⠒⡉⠋
                                             ⣀⣠⣤⣴⣶⣾⣿⣿⡇⡀⠂⡀⠂⡀⠂⡉⠋⡉⠋⡉⠋⡉⠋⡁⠂⡀⠂⡀⠂⡀⠂⡀⠂⡀⠂
                                     ⢀⣀⣠⣤⣶⣶⣿⣿⣿⣿⣿⣿⣿⣿⣿⣿⡇⡀⠂⡀⠂⡀⠂⡀⠂⡀⠂⡀⠂⡀⠂⡀⠂⡀⠂⡀⠂⡀⠂⡀⠂⡀⠂
                             ⢀⣀⣠⣤⣴⣶⣾⣿⣿⣿⣿⣿⣿⣿⣿⣿⣿⣿⣿⣿⣿⣿⣿⣿⡇⡀⠂⡀⠂⡀⠂⡀⠂⡀⠂⡀⠂⡀⠂⡀⠂⡀⠂⡀⠂⡀⠂⡀⠂⡀⠂
                     ⢀⣀⡠⡤⠔⣲⣾⣿⣿⣿⣿⣿⣿⣿⣿⣿⣿⣿⣿⣿⣿⣿⣿⣿⣿⣿⣿⣿⣿⣿⣿⣿⡇⡀⠂⡀⠂⡀⠂⡀⠂⡀⠂⡀⠂⡀⠂⡀⠂⡀⠂⡀⠂⡀⠂⡀⠂⡀⠂
          ⢀⣀⣀⣀⣀⠤⡤⠒⡒⠋⡉⠃⡀⠂⡀⠂⣸⣿⣿⣿⣿⣿⣿⣿⣿⣿⣿⣿⣿⣿⣿⣿⣿⣿⣿⣿⣿⣿⣿⣿⣿⣿⣿⡇⡀⠂⡀⠂⡀⠂⡀⠂⡀⠂⡀⠂⡀⠂⡀⠂⡀⠂⡀⠂⡀⠂⡀⠂⡀⠂
⡒⠒⡒⠊⡉⠋⡉⠋⡉⠋⡁⠂⡀⠂⡀⠂⡀⠂⡀⠂⡀⠂⡀⠂⡀⠂⣸⣿⣿⣿⣿⣿⣿⣿⣿⣿⣿⣿⣿⣿⣿⣿⣿⣿⣿⣿⣿⣿⣿⣿⣿⣿⣿⡇⡀⠂⡀⠂⡀⠂⡀⠂⡀⠂⡀⠂⡀⠂⡀⠂⡀⠂⡀⠂⡀⠂⡀⠂⡀⠂
Heights in meters: 3640 3660 3680

Match 2 starts at point 8,364. Likeness 100.0%.
                                                 ⢀⣠⣴⣾⡏⡉⠋⡑⠒⡒⠒⡒⠒⡒⠢⡤⠤⡤⠤⡤⠤⡤⠤⡤⠤⡤⠤⡤⠤⡤⠤
⡢⢄                                           ⣀⣤⣴⣾⣿⣿⣿⣿⡇⡀⠂⡀⠂⡀⠂⡀⠂⡀⠂⡀⠂⡀⠂⡀⠂⡀⠂⡀⠂⡀⠂⡀⠂⡀⠂
⡀⠂⡉⠢⣄                                    ⣀⣤⣶⣿⣿⣿⣿⣿⣿⣿⣿⣿⡇⡀⠂⡀⠂⡀⠂⡀⠂⡀⠂⡀⠂⡀⠂⡀⠂⡀⠂⡀⠂⡀⠂⡀⠂⡀⠂
⡀⠂⡀⠂⡀⠋⡢⢄                            ⢀⣠⣴⣾⣿⣿⣿⣿⣿⣿⣿⣿⣿⣿⣿⣿⣿⡇⡀⠂⡀⠂⡀⠂⡀⠂⡀⠂⡀⠂⡀⠂⡀⠂⡀⠂⡀⠂⡀⠂⡀⠂⡀⠂
⡀⠂⡀⠂⡀⠂⡀⠂⡉⠢⣄                     ⢀⣠⣴⣾⣿⣿⣿⣿⣿⣿⣿⣿⣿⣿⣿⣿⣿⣿⣿⣿⣿⡇⡀⠂⡀⠂⡀⠂⡀⠂⡀⠂⡀⠂⡀⠂⡀⠂⡀⠂⡀⠂⡀⠂⡀⠂⡀⠂
⡀⠂⡀⠂⡀⠂⡀⠂⡀⠂⡀⠋⡢⢄⣀⣀⣀           ⢀⣠⣴⣾⣿⣿⣿⣿⣿⣿⣿⣿⣿⣿⣿⣿⣿⣿⣿⣿⣿⣿⣿⣿⣿⡇⡀⠂⡀⠂⡀⠂⡀⠂⡀⠂⡀⠂⡀⠂⡀⠂⡀⠂⡀⠂⡀⠂⡀⠂⡀⠂
⡀⠂⡀⠂⡀⠂⡀⠂⡀⠂⡀⠂⡀⠂⡀⠂⡀⠋⡉⠋⡉⠋⡉⠓⡒⠒⣲⣾⣿⣿⣿⣿⣿⣿⣿⣿⣿⣿⣿⣿⣿⣿⣿⣿⣿⣿⣿⣿⣿⣿⣿⣿⣿⡇⡀⠂⡀⠂⡀⠂⡀⠂⡀⠂⡀⠂⡀⠂⡀⠂⡀⠂⡀⠂⡀⠂⡀⠂⡀⠂
Heights in meters: 629 644 659

Match 3 starts at point 8,860. Likeness 100.0%.
                                                    ⢀⡀                       ⢀⡤⠊
                                              ⢀⣀⣤⣴⣶⣿⣿⡏⡑⠤⣀                  ⡠⡒⠃⡀⠂
                                         ⣀⣠⣤⣶⣾⣿⣿⣿⣿⣿⣿⣿⡇⡀⠂⡀⠓⡢⣀            ⢀⠔⡉⠂⡀⠂⡀⠂
                                   ⢀⣀⣤⣶⣾⣿⣿⣿⣿⣿⣿⣿⣿⣿⣿⣿⣿⣿⡇⡀⠂⡀⠂⡀⠂⡉⠢⣄      ⢀⡠⠊⡁⠂⡀⠂⡀⠂⡀⠂
                              ⣀⣠⣤⣶⣿⣿⣿⣿⣿⣿⣿⣿⣿⣿⣿⣿⣿⣿⣿⣿⣿⣿⣿⡇⡀⠂⡀⠂⡀⠂⡀⠂⡀⠋⡒⢄⡀⡠⡔⠃⡀⠂⡀⠂⡀⠂⡀⠂⡀⠂
                    ⣀⣀⣀⣀⡠⠤⣤⣴⣶⣿⣿⣿⣿⣿⣿⣿⣿⣿⣿⣿⣿⣿⣿⣿⣿⣿⣿⣿⣿⣿⣿⣿⣿⡇⡀⠂⡀⠂⡀⠂⡀⠂⡀⠂⡀⠂⡈⠂⡀⠂⡀⠂⡀⠂⡀⠂⡀⠂⡀⠂
⡉⠋⡉⠋⡉⠋⡉⠒⡒⠒⡒⠒⡒⠒⡒⠒⡉⠋⡉⠋⡀⠂⡀⠂⡀⠂⣸⣿⣿⣿⣿⣿⣿⣿⣿⣿⣿⣿⣿⣿⣿⣿⣿⣿⣿⣿⣿⣿⣿⣿⣿⣿⣿⡇⡀⠂⡀⠂⡀⠂⡀⠂⡀⠂⡀⠂⡀⠂⡀⠂⡀⠂⡀⠂⡀⠂⡀⠂⡀⠂
Heights in meters: 1426 1441 1456
