Search
CSV export = Export to CSV
Single sign-on = SSO = Okta login
Offline sync
Dark mode
Plugins
Audit log = History
