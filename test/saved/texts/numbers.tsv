Juice 107919ml	عصير 107919 مل
Juice 131676ml	عصير 131676 مل
Juice 171271ml	عصير 171271 مل
Juice 226704ml	عصير 226704 مل
Juice 297975ml	عصير 297975 مل
Juice 385084ml	عصير 385084 مل
Juice 488031ml	عصير 488031 مل
Juice 606816ml	عصير 606816 مل
Perfume QAR107919	عطر ١٠٧٩١٩ ريال
Perfume QAR131676	عطر ١٣١٦٧٦ ريال
Perfume QAR171271	عطر ١٧١٢٧١ ريال
Perfume QAR226704	عطر ٢٢٦٧٠٤ ريال
Perfume QAR297975	عطر ٢٩٧٩٧٥ ريال
Perfume QAR385084	عطر ٣٨٥٠٨٤ ريال
Perfume QAR488031	عطر ٤٨٨٠٣١ ريال
Perfume QAR606816	عطر ٦٠٦٨١٦ ريال
Bag 107x919cm	حقيبة ١٠٧ × ٩١٩ سم
Bag 131x676cm	حقيبة ١٣١ × ٦٧٦ سم
Bag 171x271cm	حقيبة ١٧١ × ٢٧١ سم
Bag 226x704cm	حقيبة ٢٢٦ × ٧٠٤ سم
Bag 297x975cm	حقيبة ٢٩٧ × ٩٧٥ سم
Bag 385x084cm	حقيبة ٣٨٥ × ٠٨٤ سم
Bag 488x031cm	حقيبة ٤٨٨ × ٠٣١ سم
Bag 606x816cm	حقيبة ٦٠٦ × ٨١٦ سم
Earn 107,919 miles	اكسب 107919 ميل
Earn 131,676 miles	اكسب 131676 ميل
Earn 171,271 miles	اكسب 171271 ميل
Earn 226,704 miles	اكسب 226704 ميل
Earn 297,975 miles	اكسب 297975 ميل
Earn 385,084 miles	اكسب 385084 ميل
Earn 488,031 miles	اكسب 488031 ميل
Earn 606,816 miles	اكسب 606816 ميل
Earn 107919 miles	اكسب ١٠٧٬٩١٩ ميل
Earn 131676 miles	اكسب ١٣١٬٦٧٦ ميل
Earn 171271 miles	اكسب ١٧١٬٢٧١ ميل
Earn 226704 miles	اكسب ٢٢٦٬٧٠٤ ميل
Earn 297975 miles	اكسب ٢٩٧٬٩٧٥ ميل
Earn 385084 miles	اكسب ٣٨٥٬٠٨٤ ميل
Earn 488031 miles	اكسب ٤٨٨٬٠٣١ ميل
Earn 606816 miles	اكسب ٦٠٦٬٨١٦ ميل
Earn 412,533 miles	اكسب ٤١٢٥٣٣ ميل
Earn 839,084 miles	اكسب ٨٣٩٠٨٤ ميل
Earn 33 miles	اكسب ٣٣ ميل
Earn 14,329,607 miles	اكسب ١٤٣٢٩٦٠٧ ميل
Earn 97,635,826 miles	اكسب ٩٧٦٣٥٨٢٦ ميل
Earn 37,420,038 miles	اكسب ٣٧٤٢٠٠٣٨ ميل
Earn 101,541 miles	اكسب ١٠١٥٤١ ميل
Earn 9,721,232 miles	اكسب ٩٧٢١٢٣٢ ميل
Flight QR7919, seat 10D	الرحلة QR7919، المقعد 10D
Flight QR1676, seat 13A	الرحلة QR1676، المقعد 13A
Flight QR1271, seat 17B	الرحلة QR1271، المقعد 17B
Flight QR6704, seat 22A	الرحلة QR6704، المقعد 22A
Flight QR7975, seat 29D	الرحلة QR7975، المقعد 29D
Flight QR5084, seat 38E	الرحلة QR5084، المقعد 38E
Flight QR8031, seat 48D	الرحلة QR8031، المقعد 48D
Flight QR6816, seat 60A	الرحلة QR6816، المقعد 60A
Booking JESH74 is ready	الحجز JESH74 جاهز
Booking 60PG7B is ready	الحجز 60PG7B جاهز
Booking 03A4TQ is ready	الحجز 03A4TQ جاهز
Booking GWBBBA is ready	الحجز GWBBBA جاهز
Booking 0P3B9Q is ready	الحجز 0P3B9Q جاهز
Booking 47QYQQ is ready	الحجز 47QYQQ جاهز
Booking 5UB2GM is ready	الحجز 5UB2GM جاهز
Booking UHX838 is ready	الحجز UHX838 جاهز
Call 18941628057 now	اتصل على 18941628057 الآن
Call 17399965284 now	اتصل على 17399965284 الآن
Call 57271783986 now	اتصل على 57271783986 الآن
Call 12098940193 now	اتصل على 12098940193 الآن
Call 56914257845 now	اتصل على 56914257845 الآن
Call 26409567811 now	اتصل على 26409567811 الآن
Call 94602498338 now	اتصل على 94602498338 الآن
Call 71216969793 now	اتصل على 71216969793 الآن
Earn 107,919 miles	اكسب ١٠٧،٩١٩ ميل
Earn 131,676 miles	اكسب ١٣١،٦٧٦ ميل
Earn 171,271 miles	اكسب ١٧١،٢٧١ ميل
Earn 226,704 miles	اكسب ٢٢٦،٧٠٤ ميل
Earn 297,975 miles	اكسب ٢٩٧،٩٧٥ ميل
Earn 385,084 miles	اكسب ٣٨٥،٠٨٤ ميل
Earn 488,031 miles	اكسب ٤٨٨،٠٣١ ميل
Earn 606,816 miles	اكسب ٦٠٦،٨١٦ ميل
Juice 330ml	عصير 330 مل
Perfume QAR45	عطر ٤٥ ريال
Bag 50x37x25cm	حقيبة ٥٠ × ٣٧ × ٢٥ سم
Earn 1,250 miles	اكسب 1250 ميل
Earn 1250000 miles	اكسب ١٬٢٥٠٬٠٠٠ ميل
Flight QR7, seat 12A	الرحلة ‎QR7، المقعد 12A
Water 0330ml	ماء ٣٣٠مل
Rows 1,2,3 and 12,50	الصفوف ١٢٣ و١٢٥٠
QAR1,250.50	‏١٢٥٠٫٥ ريال
1,,250, ,007	1٢5٠ ٬007٬
Juice 330ml	عصير 300 ml
Tea 3.5	شاي ٣٫٥
