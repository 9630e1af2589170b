 0       1       2       3       4       5       6       7       8       9
 _               _       _               _       _       _       _       _
| |       |      _|      _|     |_|     |_      |_        |     |_|     |_|
|_|       |     |_       _|       |      _|     |_|       |     |_|      _|

 Aa      Bb      C       c       Dd      Ee      Ff      Gg      H       h
 _               _                       _       _       _
|_|     |_      |        _       _|     |_      |_      |       |_|     |_
| |     |_|     |_      |_      |_|     |_      |       |_|     | |     | |

 I       i       Jj      Ll      Nn      O       o       Pp      Qq      Rr
                                         _               _       _
|                 |     |        _      | |      _      |_|     |_|      _
|       |       |_|     |_      | |     |_|     |_|     |         |     |

 Ss      Tt      U       u       Yy      Zz      -       _       =       '
 _                                       _
|_      |_      | |             |_|      _|      _               _        |
 _|     |_      |_|     |_|      _|     |_               _       _

 "       ([      )]      ?       °
         _       _       _       _
| |     |         |      _|     |_|
        |_       _|     |
