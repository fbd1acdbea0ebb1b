high benefit
|   A,B
|
|            * SSO, C
|                        * Plugins
+---------------------------------
 easy                        hard

Legend:
A = Search
B = Export to CSV
C = Dark mode
