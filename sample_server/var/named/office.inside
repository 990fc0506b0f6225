$INCLUDE head
ns          A     10.0.0.1
www         A     10.0.0.2
$INCLUDE hosts lab
