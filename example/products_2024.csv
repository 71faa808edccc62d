sku,price
PEN-1,1.40
INK-2,3.80
PAD-3,2.10
