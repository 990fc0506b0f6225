$ORIGIN test.
$TTL 1d
@           SOA   ns.nic hostmaster.nic 2027010901 30m 15m 1w 1h
            NS    ns.nic
ns.nic      A     192.0.2.1

; The shop has since moved ns1 and replaced ns2, and nobody told the registry.
shop        NS    ns1.shop
            NS    ns2.shop
ns1.shop    A     198.51.100.1
ns2.shop    A     198.51.100.2

cdn         NS    ns.cdn
ns.cdn      A     203.0.113.1

; This has no glue.
bakery      NS    ns.bakery
