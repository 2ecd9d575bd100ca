Example.COM.                           300 NS    a.newhost.example.
Example.COM.                           300 A     198.51.100.80
Example.COM.                           300 TXT   "v=spf1 mx -all"
Example.COM.                           300 MX    10 mail.example.com.
*.apps.Example.COM.                    300 A     192.0.2.81
_acme-challenge.wiki.apps.Example.COM. 300 TXT   "k3Yt0ken"
docs.Example.COM.                      300 CNAME wiki.apps.example.com.
lab.Example.COM.                       300 NS    ns.lab.example.com.
ns.lab.Example.COM.                    300 A     192.0.2.53
WWW.Example.COM.                       300 CNAME example.com.
