       +-------------------------------+
  easy |  o CSV export      o Search   |
       |                               |
effort |         o Single sign-on      |
       |                               |
  hard |  o Dark mode   Offline sync o |
       +-------------------------------+
        low         benefit        high
