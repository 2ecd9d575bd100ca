$ORIGIN example.com.
$TTL 1h
@       IN SOA   ns1.oldhost.example. admin ( 2027010801 1d 2h 4w 1h )
        IN NS    ns1.oldhost.example.
        IN A     192.0.2.80
        IN MX    10 mail
        IN TXT   "v=spf1 mx " "-all"
mail    IN A     192.0.2.25
www     IN CNAME @
*.apps  IN A     192.0.2.81
docs    IN CNAME wiki.apps
lab     IN NS    ns.lab
ns.lab  IN A     192.0.2.53
