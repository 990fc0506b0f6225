// A made-up server. Its key file was left out of the copy, as such files often are.
options { directory "/var/named"; };

include "/etc/rndc.key";

view "inside" {
    match-clients { 10.0.0.0/8; };
    zone "office.test" { type primary; file "office.inside"; };
    zone "0.0.10.in-addr.arpa" { type primary; file "db.10.0.0"; };
    zone "ofice.test" { type primary; file "parked"; };
    zone "offices.test" { type primary; file "parked"; };
};

view "outside" {
    match-clients { any; };
    zone "office.test" { type primary; file "office.outside"; };
    zone "ofice.test" { in-view "inside"; };
    zone "offices.test" { in-view "inside"; };
};
