Your signature ranks 5,11,10,2,2,8,7,3,9,4,1,6.
                         ⣼⣦⣄
                        ⢠⣿⣿⣿⣷⡀
                        ⣾⣿⣿⣿⣿⣧
                       ⢰⣿⣿⣿⣿⣿⣿⣆      ⢀⣄⡀       ⣴⡄
                       ⣿⣿⣿⣿⣿⣿⣿⣿⡄    ⢀⣾⣿⣿⣷⣦⡀   ⣼⣿⣿⣦       ⡀
                      ⢸⣿⣿⣿⣿⣿⣿⣿⣿⣷   ⢀⣾⣿⣿⣿⣿⣿⣿⣦⡀⣼⣿⣿⣿⣿⣷⣀   ⣠⣾⡇
                      ⢸⣿⣿⣿⣿⣿⣿⣿⣿⣿⣷⣶⣶⣾⣿⣿⣿⣿⣿⣿⣿⣿⣿⣿⣿⣿⣿⣿⣿⣿⣿⣷⣾⣿⣿⡇

Match at point 821,883,436,532 of range 1. Likeness 95.1%.
                         ⣼⣶⣄⡀
        ⣀⠔⣄⡀            ⣼⣿⣿⣿⣿⣆                 ⣴⣄
  ⢀⠖⡒⠤⡤⠊⡀⠂⡀⠊⡢⡀         ⣼⣿⣿⣿⣿⣿⣿⣧     ⢀⣴⣿⣶⣤⣀   ⢀⣼⣿⣿⣷⡀      ⡀
 ⢀⡎⠂⡀⠂⡀⠂⡀⠂⡀⠂⡀⠊⡒⢄    ⢀⠔⣺⣿⣿⣿⣿⣿⣿⣿⣿⣷⣀⣀⣀⣠⣾⣿⣿⣿⣿⣿⣿⣦⣄⣾⣿⣿⣿⣿⣿⣶⣤⣀⢀⣴⣾⡏⡢⢄             ⣀
⢀⠎⡀⠂⡀⠂⡀⠂⡀⠂⡀⠂⡀⠂⡀⠂⡉⠋⡒⠊⡁⠂⣸⣿⣿⣿⣿⣿⣿⣿⣿⣿⣿⣿⣿⣿⣿⣿⣿⣿⣿⣿⣿⣿⣿⣿⣿⣿⣿⣿⣿⣿⣿⣿⣿⣿⣿⡇⡀⠂⡑⢄    ⡠⠢⡀  ⢀⡜⠂⡉⠋⡒⢄
⡊⠂⡀⠂⡀⠂⡀⠂⡀⠂⡀⠂⡀⠂⡀⠂⡀⠂⡀⠂⡀⠂⣸⣿⣿⣿⣿⣿⣿⣿⣿⣿⣿⣿⣿⣿⣿⣿⣿⣿⣿⣿⣿⣿⣿⣿⣿⣿⣿⣿⣿⣿⣿⣿⣿⣿⣿⡇⡀⠂⡀⠂⡑⢄⡔⠋⡀⠂⡈⠢⡠⠃⡀⠂⡀⠂⡀⠊⡢⡀
⡀⠂⡀⠂⡀⠂⡀⠂⡀⠂⡀⠂⡀⠂⡀⠂⡀⠂⡀⠂⡀⠂⣸⣿⣿⣿⣿⣿⣿⣿⣿⣿⣿⣿⣿⣿⣿⣿⣿⣿⣿⣿⣿⣿⣿⣿⣿⣿⣿⣿⣿⣿⣿⣿⣿⣿⣿⡇⡀⠂⡀⠂⡀⠂⡀⠂⡀⠂⡀⠂⡀⠂⡀⠂⡀⠂⡀⠂⡀⠓
Heights in meters: 1164 1196 1186 1156 1156 1176 1168 1157 1182 1161 1155 1167
