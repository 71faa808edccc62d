test abbreviates {
  "dept", "department" => true
  "cus", "customer"    => true
  "cu", "customer"     => false
  "custo", "customer"  => false
  "cust", "cust"       => false
  "cust", "customer2"  => false
  "cstm", "customer"   => true
  "csto", "customer"   => false
  "cmm", "customer"    => false
  "stm", "customer"    => false
}
