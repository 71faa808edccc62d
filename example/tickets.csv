id,customer_id,shop_id
1,007,1
2,007,2
3,NULL,2
