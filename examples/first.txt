1 |       2 oooo
               o
      | 3    ooo
