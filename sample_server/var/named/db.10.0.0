$INCLUDE head
$GENERATE 101-120 $ PTR pc${-100,2}.lab.office.test.
