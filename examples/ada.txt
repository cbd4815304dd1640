      /\
     /  \              |
    /    \             |
   /------\        .--.|      .--.
  /        \      (    |     (    |      _.-'
_/          \____/ `--' \___/ `--' \__.-'
