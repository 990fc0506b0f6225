$ORIGIN shop.test.
$TTL 1h
@           SOA   ns1 hostmaster (
                  2027010901  ; serial
                  30m 15m 1w 5m )
            NS    ns1
            NS    ns3.cdn.test.
            A     198.51.100.10
            MX    10 mail
            TXT   "v=spf1 mx -all"
ns1         A     198.51.100.53
mail        A     198.51.100.25
            AAAA  2001:db8::25
www         CNAME shop.edge.cdn.test.
pay         CNAME checkout.bank.example.
old         DNAME shop.test.

; The wildcard doesn't answer for eu, which exists because api.eu does.
*           A     198.51.100.10
api.eu      A     198.51.100.20

; These two go round in a circle.
help        CNAME support
support     CNAME help
