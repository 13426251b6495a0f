; Klass 3, alla hinder

    |             |              |
  1 |           2 @            3 W             4 S=======
    |             |              |


                                                          5
        7 ooo                                            ---
             o
              o
      #################### 9          xxxxxxxxxxxx 6
              o
              o


                                8
                               ---
     10
     L
     =                 |
                    11 |
                       |
