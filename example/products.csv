sku,price
PEN-1,1.50
INK-2,4.00
PAD-3,2.25
CAP-4,0.30
