high benefit
|   A                 D
|        B
|        C      SSO
+------------------------
 easy               hard

Legend:
A = Search
B = Export to CSV
C = Dark mode
D = Offline sync
