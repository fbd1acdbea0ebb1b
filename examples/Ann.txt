high benefit
^
|  Search                    Offline
|                             sync
|
|       CSV export     Single sign-on
|
|   Dark mode
|                                Plugins
+------------------------------------------>
low effort                       high effort
