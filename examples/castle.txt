+   +---+---+---+
| S     ?   ?   |
+ ? +---+ ? + ? +
|   ?   ?   |   |
+ ? +   + ? + ? +
|   ?   ?   ? F
+---+---+---+---+
