id,customer_id,sku,quantity
1,007,PEN-1,1
2,007,INK-2,2
3,008,PAD-3,1
4,009,PEN-1,3
5,7,INK-2,1
6,,PEN-1,2
