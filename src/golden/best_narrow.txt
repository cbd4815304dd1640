No match at 45 points, so your scribble is reduced to 9.
Your signature ranks 6,9,4,3,8,2,7,1,5.
                         ⢀⣾⡄
                        ⢀⣾⣿⣿⡄
                       ⢀⣾⣿⣿⣿⣷⡀
                      ⢀⣾⣿⣿⣿⣿⣿⣷         ⣠⣦       ⣠⡀
                      ⣾⣿⣿⣿⣿⣿⣿⣿⣧      ⣠⣾⣿⣿⣷⡄   ⢠⣾⣿⣿⣄      ⢀
                      ⣿⣿⣿⣿⣿⣿⣿⣿⣿⣷⣶⣦⣤⣤⣾⣿⣿⣿⣿⣿⣿⣦⢀⣴⣿⣿⣿⣿⣿⣷⡄ ⢀⣤⣾⣿
                      ⣿⣿⣿⣿⣿⣿⣿⣿⣿⣿⣿⣿⣿⣿⣿⣿⣿⣿⣿⣿⣿⣿⣿⣿⣿⣿⣿⣿⣿⣿⣿⣾⣿⣿⣿⣿

Found 1 match in 100,000 points of range 42.

Match 1 starts at point 75,413. Likeness 82.7%.
                        ⣀⣴⣾⣆           ⢀⡄
                     ⢀⣴⣾⣿⣿⣿⣿⣦         ⢀⣾⣿⡄      ⣠⡀           ⢀⣄
      ⢀⡠⡔⠒⡒⠢⡤⠤⣄⣀  ⢀⡠⡊⠃⣿⣿⣿⣿⣿⣿⣿⣧⡀      ⢠⣿⣿⣿⣿⡄    ⣴⣿⣷⡀       ⢀⡠⡊⠃⡈⢆
⡒⠒⡒⠒⡒⠊⡁⠂⡀⠂⡀⠂⡀⠂⡀⠂⡉⠒⡁⠂⡀⠂⣿⣿⣿⣿⣿⣿⣿⣿⣷⣀⡀   ⣰⣿⣿⣿⣿⣿⣿⡄ ⢠⣾⣿⣿⣿⣿⡄    ⢀⣴⡁⠂⡀⠂⡀⠊⣆
⡀⠂⡀⠂⡀⠂⡀⠂⡀⠂⡀⠂⡀⠂⡀⠂⡀⠂⡀⠂⡀⠂⣿⣿⣿⣿⣿⣿⣿⣿⣿⣿⣿⣿⣷⣶⣿⣿⣿⣿⣿⣿⣿⣿⣴⣿⣿⣿⣿⣿⣿⣿⣆ ⣠⣶⣿⣿⡀⠂⡀⠂⡀⠂⡈⢆        ⡠⠢⣀
⡀⠂⡀⠂⡀⠂⡀⠂⡀⠂⡀⠂⡀⠂⡀⠂⡀⠂⡀⠂⡀⠂⣿⣿⣿⣿⣿⣿⣿⣿⣿⣿⣿⣿⣿⣿⣿⣿⣿⣿⣿⣿⣿⣿⣿⣿⣿⣿⣿⣿⣿⣿⣿⣾⣿⣿⣿⣿⡀⠂⡀⠂⡀⠂⡀⠊⣆⣀   ⢀⡔⠊⡀⠂⡀⠓⡤⡀
⡀⠂⡀⠂⡀⠂⡀⠂⡀⠂⡀⠂⡀⠂⡀⠂⡀⠂⡀⠂⡀⠂⣿⣿⣿⣿⣿⣿⣿⣿⣿⣿⣿⣿⣿⣿⣿⣿⣿⣿⣿⣿⣿⣿⣿⣿⣿⣿⣿⣿⣿⣿⣿⣿⣿⣿⣿⣿⡀⠂⡀⠂⡀⠂⡀⠂⡀⠂⡉⠋⡒⠃⡀⠂⡀⠂⡀⠂⡀⠊
Heights in meters: 2403 2413 2389 2386 2410 2382 2404 2379 2392
