; Tisdagsträning, klass 1

  1 |         2 |          3 ooooooo
                                    o
                                     o
                                     o
                                    o
     ########       8 | 4       oooo

    5
   ---

                      7 /
            6 |        /       9 ############
