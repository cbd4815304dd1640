Your signature ranks 2,5,3,4,1.
                               ⣰⣷⣄
                             ⢀⣾⣿⣿⣿⣷⣄
                            ⣰⣿⣿⣿⣿⣿⣿⣿⣷⣄       ⣀⣤⣶⣄
                          ⢀⣼⣿⣿⣿⣿⣿⣿⣿⣿⣿⣿⣷⣄ ⣀⣤⣶⣿⣿⣿⣿⣿⣷⣄
                         ⣠⣿⣿⣿⣿⣿⣿⣿⣿⣿⣿⣿⣿⣿⣿⣿⣿⣿⣿⣿⣿⣿⣿⣿⣿⣿⣷⣄
                        ⣼⣿⣿⣿⣿⣿⣿⣿⣿⣿⣿⣿⣿⣿⣿⣿⣿⣿⣿⣿⣿⣿⣿⣿⣿⣿⣿⣿⣿⣷⣄
                        ⣿⣿⣿⣿⣿⣿⣿⣿⣿⣿⣿⣿⣿⣿⣿⣿⣿⣿⣿⣿⣿⣿⣿⣿⣿⣿⣿⣿⣿⣿⣿⣷

No match at point 545 of range 7. Check your scribble, --points, --seed and --length.
