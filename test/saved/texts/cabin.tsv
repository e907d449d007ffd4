Flight GF227 to Riyadh leaves from gate A13.	تغادر الرحلة ‎GF227 إلى الرياض من البوابة A13.
Please open the window shade before landing.	يُرجى فتح غطاء النافذة قبل الهبوط.
Smoked chicken with lentils, 472 calories	دجاج مُدَخَّن مع عدس، ٤٧٢ سعرة حرارية
Flight GF664 to London leaves from gate D29.	تغادر الرحلة ‎GF664 إلى لندن من البوابة D29.
Earn 477 miles at Skywvj hotels in Muscat	اكسب ٤٧٧ ميل في فنادق Skywvj في مسقط
Please fasten your seat belt now.	يُرجى ربط حزام المقعد الآن.
Earn 229 miles at Skyoxr hotels in Mumbai	اكسب ٢٢٩ ميل في فنادق Skyoxr في مومباي
Grilled eggs with salmon, 437 calories	بيض مشوي مع سلمون، ٤٣٧ سعرة حرارية
Earn 846 miles at Skygry hotels in Mumbai	اكسب ٨٤٦ ميل في فنادق Skygry في مومباي
Grilled cheese with eggs, 991 calories	جبن مشوي مع بيض، ٩٩١ سعرة حرارية
Smoked bread with cheese, 74 calories	خبز مُدَخَّن مع جبن، ٧٤ سعرة حرارية
Please fasten your seat belt before landing.	يُرجى ربط حزام المقعد قبل الهبوط.
Earn 668 miles at Skytec hotels in Muscat	اكسب ٦٦٨ ميل في فنادق Skytec في مسقط
Earn 514 miles at Skyyqt hotels in Kuwait	اكسب ٥١٤ ميل في فنادق Skyyqt في الكويت
Please open the window shade before takeoff.	يُرجى فتح غطاء النافذة قبل الإقلاع.
Flight GF143 to Abu Dhabi leaves from gate A28.	تغادر الرحلة ‎GF143 إلى أبو ظبي من البوابة A28.
Flight GF127 to Riyadh leaves from gate A17.	تغادر الرحلة ‎GF127 إلى الرياض من البوابة A17.
Earn 273 miles at Skybmu hotels in Cairo	اكسب ٢٧٣ ميل في فنادق Skybmu في القاهرة
Earn 390 miles at Skyoqo hotels in Dubai	اكسب ٣٩٠ ميل في فنادق Skyoqo في دبي
Please fasten your seat belt before takeoff.	يُرجى ربط حزام المقعد قبل الإقلاع.
Flight GF585 to Riyadh leaves from gate C20.	تغادر الرحلة ‎GF585 إلى الرياض من البوابة C20.
Please return to your seat before takeoff.	يُرجى العودة إلى مقعدك قبل الإقلاع.
Earn 666 miles at Skyecq hotels in Riyadh	اكسب ٦٦٦ ميل في فنادق Skyecq في الرياض
Fresh eggplant with rice, 898 calories	باذنجان طازج مع أرز، ٨٩٨ سعرة حرارية
Earn 116 miles at Skyknd hotels in Mumbai	اكسب ١١٦ ميل في فنادق Skyknd في مومباي
Please open the window shade before landing.	يُرجى فتح غطاء النافذة قبل الهبوط.
Flight GF73 to Kuwait leaves from gate A3.	تغادر الرحلة ‎GF73 إلى الكويت من البوابة A3.
Flight GF685 to Abu Dhabi leaves from gate A28.	تغادر الرحلة ‎GF685 إلى أبو ظبي من البوابة A28.
Earn 536 miles at Skyrqh hotels in Mumbai	اكسب ٥٣٦ ميل في فنادق Skyrqh في مومباي
Please stow your table before landing.	يُرجى طي الطاولة قبل الهبوط.
Smoked lamb with chicken, 208 calories	لحم ضأن مُدَخَّن مع دجاج، ٢٠٨ سعرة حرارية
Please return to your seat before takeoff.	يُرجى العودة إلى مقعدك قبل الإقلاع.
Please fasten your seat belt before takeoff.	يُرجى ربط حزام المقعد قبل الإقلاع.
Please fasten your seat belt before takeoff.	يُرجى ربط حزام المقعد قبل الإقلاع.
Earn 990 miles at Skyxfq hotels in Mumbai	اكسب ٩٩٠ ميل في فنادق Skyxfq في مومباي
Flight GF972 to Kuwait leaves from gate C27.	تغادر الرحلة ‎GF972 إلى الكويت من البوابة C27.
Flight GF773 to Riyadh leaves from gate D19.	تغادر الرحلة ‎GF773 إلى الرياض من البوابة D19.
Please return to your seat now.	يُرجى العودة إلى مقعدك الآن.
Spicy salmon with cheese, 809 calories	سلمون حار مع جبن، ٨٠٩ سعرة حرارية
Fresh salmon with rice, 496 calories	سلمون طازج مع أرز، ٤٩٦ سعرة حرارية
Please open the window shade before landing.	يُرجى فتح غطاء النافذة قبل الهبوط.
Fresh bread with chicken, 324 calories	خبز طازج مع دجاج، ٣٢٤ سعرة حرارية
Flight GF66 to Mumbai leaves from gate A27.	تغادر الرحلة ‎GF66 إلى مومباي من البوابة A27.
Please stow your table before takeoff.	يُرجى طي الطاولة قبل الإقلاع.
Earn 558 miles at Skyttb hotels in Muscat	اكسب ٥٥٨ ميل في فنادق Skyttb في مسقط
Grilled rice with eggs, 879 calories	أرز مشوي مع بيض، ٨٧٩ سعرة حرارية
Earn 533 miles at Skylha hotels in Doha	اكسب ٥٣٣ ميل في فنادق Skylha في الدوحة
Earn 829 miles at Skyhqp hotels in Mumbai	اكسب ٨٢٩ ميل في فنادق Skyhqp في مومباي
Earn 133 miles at Skyirm hotels in Mumbai	اكسب ١٣٣ ميل في فنادق Skyirm في مومباي
Please stow your table before landing.	يُرجى طي الطاولة قبل الهبوط.
Flight GF392 to Cairo leaves from gate B19.	تغادر الرحلة ‎GF392 إلى القاهرة من البوابة B19.
Fresh eggs with lentils, 816 calories	بيض طازج مع عدس، ٨١٦ سعرة حرارية
Earn 845 miles at Skyove hotels in Dubai	اكسب ٨٤٥ ميل في فنادق Skyove في دبي
Flight GF358 to London leaves from gate C40.	تغادر الرحلة ‎GF358 إلى لندن من البوابة C40.
Earn 690 miles at Skylwb hotels in Kuwait	اكسب ٦٩٠ ميل في فنادق Skylwb في الكويت
Please open the window shade before takeoff.	يُرجى فتح غطاء النافذة قبل الإقلاع.
Please open the window shade before takeoff.	يُرجى فتح غطاء النافذة قبل الإقلاع.
Grilled shrimp with cheese, 956 calories	روبيان مشوي مع جبن، ٩٥٦ سعرة حرارية
Please return to your seat before landing.	يُرجى العودة إلى مقعدك قبل الهبوط.
Flight GF618 to Mumbai leaves from gate A33.	تغادر الرحلة ‎GF618 إلى مومباي من البوابة A33.
