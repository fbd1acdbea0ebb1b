                      better
                        |
  * Offline sync        |          * Search
                        |
     Single             |    *  *--- CSV export
     sign-on ----*      |    |
hard -------------------+----|--------------- easy
                        |    |
                        |   Dark mode
   Plugins *            |
                        |
                      worse
