Your signature ranks 5,9,7,1,8,5,3,6,2,4.
                         ⢀⣾⣶⣄         ⡀
                        ⣠⣿⣿⣿⣿⣿⣦      ⢰⣿⣆
                       ⣴⣿⣿⣿⣿⣿⣿⣿⣇    ⢠⣿⣿⣿⣷⡀      ⢠⣦
                      ⢸⣿⣿⣿⣿⣿⣿⣿⣿⣿⡆   ⣾⣿⣿⣿⣿⣿⣦⣀   ⣰⣿⣿⣧⡀
                      ⢸⣿⣿⣿⣿⣿⣿⣿⣿⣿⣿⡀ ⣸⣿⣿⣿⣿⣿⣿⣿⣿⣷⣄⣾⣿⣿⣿⣿⣷⡄  ⣠⣶⡇
                      ⢸⣿⣿⣿⣿⣿⣿⣿⣿⣿⣿⣷⢰⣿⣿⣿⣿⣿⣿⣿⣿⣿⣿⣿⣿⣿⣿⣿⣿⣿⣿⣴⣿⣿⣿⡇
                      ⢸⣿⣿⣿⣿⣿⣿⣿⣿⣿⣿⣿⣿⣿⣿⣿⣿⣿⣿⣿⣿⣿⣿⣿⣿⣿⣿⣿⣿⣿⣿⣿⣿⣿⣿⡇

No match at point 168,908,109 of range 1. Check your scribble, --points, --seed and --length.
