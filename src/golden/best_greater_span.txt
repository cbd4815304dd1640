Your signature ranks 2,5,3,4,1.
                               ⣰⣷⣄
                             ⢀⣾⣿⣿⣿⣷⣄
                            ⣰⣿⣿⣿⣿⣿⣿⣿⣷⣄       ⣀⣤⣶⣄
                          ⢀⣼⣿⣿⣿⣿⣿⣿⣿⣿⣿⣿⣷⣄ ⣀⣤⣶⣿⣿⣿⣿⣿⣷⣄
                         ⣠⣿⣿⣿⣿⣿⣿⣿⣿⣿⣿⣿⣿⣿⣿⣿⣿⣿⣿⣿⣿⣿⣿⣿⣿⣿⣷⣄
                        ⣼⣿⣿⣿⣿⣿⣿⣿⣿⣿⣿⣿⣿⣿⣿⣿⣿⣿⣿⣿⣿⣿⣿⣿⣿⣿⣿⣿⣿⣷⣄
                        ⣿⣿⣿⣿⣿⣿⣿⣿⣿⣿⣿⣿⣿⣿⣿⣿⣿⣿⣿⣿⣿⣿⣿⣿⣿⣿⣿⣿⣿⣿⣿⣷

Found 769 matches in 200,000 points of range 74.

Match 1 starts at point 6,385. Likeness 98.9%.
⣀                             ⢀⣴⣷⣦⡀
⡀⠋⡒⠤⣄⡀                       ⣠⣿⣿⣿⣿⣿⣷⣄⡀         ⣀
⡀⠂⡀⠂⡀⠊⡑⠢⡤⠤⡤⠤⡤⠤⡤⠤⡤⣀         ⣠⣾⣿⣿⣿⣿⣿⣿⣿⣿⣿⣦⣄ ⣀⣠⣤⣶⣾⣿⣿⣷⣦⡀                   ⢀⣀
⡀⠂⡀⠂⡀⠂⡀⠂⡀⠂⡀⠂⡀⠂⡀⠂⡀⠂⡉⠒⡤⣀   ⢀⣾⣿⣿⣿⣿⣿⣿⣿⣿⣿⣿⣿⣿⣿⣿⣿⣿⣿⣿⣿⣿⣿⣿⣿⣿⣶⣄        ⢀⣀⠤⡤⠒⡒⠊⡉⠋⡁⠂⡑⠤⡀
⡀⠂⡀⠂⡀⠂⡀⠂⡀⠂⡀⠂⡀⠂⡀⠂⡀⠂⡀⠂⡀⠂⡉⠒⣴⣿⣿⣿⣿⣿⣿⣿⣿⣿⣿⣿⣿⣿⣿⣿⣿⣿⣿⣿⣿⣿⣿⣿⣿⣿⣿⣿⣿⣷⣤⡀⢀⡠⡤⠒⡊⠃⡀⠂⡀⠂⡀⠂⡀⠂⡀⠂⡀⠂⡈⠢⡀
⡀⠂⡀⠂⡀⠂⡀⠂⡀⠂⡀⠂⡀⠂⡀⠂⡀⠂⡀⠂⡀⠂⡀⠂⣿⣿⣿⣿⣿⣿⣿⣿⣿⣿⣿⣿⣿⣿⣿⣿⣿⣿⣿⣿⣿⣿⣿⣿⣿⣿⣿⣿⣿⣿⣿⣿⡁⠂⡀⠂⡀⠂⡀⠂⡀⠂⡀⠂⡀⠂⡀⠂⡀⠂⡀⠂⡈⠒⣄
⡀⠂⡀⠂⡀⠂⡀⠂⡀⠂⡀⠂⡀⠂⡀⠂⡀⠂⡀⠂⡀⠂⡀⠂⣿⣿⣿⣿⣿⣿⣿⣿⣿⣿⣿⣿⣿⣿⣿⣿⣿⣿⣿⣿⣿⣿⣿⣿⣿⣿⣿⣿⣿⣿⣿⣿⡀⠂⡀⠂⡀⠂⡀⠂⡀⠂⡀⠂⡀⠂⡀⠂⡀⠂⡀⠂⡀⠂⡀⠓
Heights in meters: 1929 2115 1988 2041 1904

Match 2 starts at point 55,558. Likeness 98.9%.
⡑⠢⣄⡀                           ⣴⣷⣄
⡀⠂⡀⠊⡑⠤⣀   ⢀⣀⡤⠤⡒⠊⡑⢄           ⢠⣾⣿⣿⣿⣷⣄
⡀⠂⡀⠂⡀⠂⡀⠋⡒⠋⡁⠂⡀⠂⡀⠂⡀⠂⡑⢄        ⣴⣿⣿⣿⣿⣿⣿⣿⣷⣄       ⣀⣤⣶⣄
⡀⠂⡀⠂⡀⠂⡀⠂⡀⠂⡀⠂⡀⠂⡀⠂⡀⠂⡀⠂⡣⡀    ⢠⣾⣿⣿⣿⣿⣿⣿⣿⣿⣿⣿⣷⣄ ⣀⣤⣶⣿⣿⣿⣿⣿⣷⣄           ⢀⡠⡤⠔⡒⠒⡒⠊⡉⠋⡒⢄⡀
⡀⠂⡀⠂⡀⠂⡀⠂⡀⠂⡀⠂⡀⠂⡀⠂⡀⠂⡀⠂⡀⠊⡢⡀ ⣴⣿⣿⣿⣿⣿⣿⣿⣿⣿⣿⣿⣿⣿⣿⣿⣿⣿⣿⣿⣿⣿⣿⣿⣿⣿⣷⣄      ⢀⡠⠒⡁⠂⡀⠂⡀⠂⡀⠂⡀⠂⡀⠂⡈⠒⣄
⡀⠂⡀⠂⡀⠂⡀⠂⡀⠂⡀⠂⡀⠂⡀⠂⡀⠂⡀⠂⡀⠂⡀⠊⣾⣿⣿⣿⣿⣿⣿⣿⣿⣿⣿⣿⣿⣿⣿⣿⣿⣿⣿⣿⣿⣿⣿⣿⣿⣿⣿⣿⣿⣷⣄  ⡠⡔⠃⡀⠂⡀⠂⡀⠂⡀⠂⡀⠂⡀⠂⡀⠂⡀⠂⡀⠋⡢⢄
⡀⠂⡀⠂⡀⠂⡀⠂⡀⠂⡀⠂⡀⠂⡀⠂⡀⠂⡀⠂⡀⠂⡀⠂⣿⣿⣿⣿⣿⣿⣿⣿⣿⣿⣿⣿⣿⣿⣿⣿⣿⣿⣿⣿⣿⣿⣿⣿⣿⣿⣿⣿⣿⣿⣿⣷⡉⠂⡀⠂⡀⠂⡀⠂⡀⠂⡀⠂⡀⠂⡀⠂⡀⠂⡀⠂⡀⠂⡀⠂
Heights in meters: 3880 3892 3883 3887 3878
