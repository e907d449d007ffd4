#!/bin/sh
# Prints made-up menus and notices to try the packer on: `sh demo/cabin.sh [COUNT]`.
set -e

awk -v count="${1:-5000}" '
function below(n) { seed = seed * 16807 % 2147483647; return int(seed / 7) % n }

# Picks an "English=Arabic" item from a list, and leaves its halves in en[slot] and ar[slot].
function pick(slot, list,   items, halves, size) {
  size = split(list, items, ";")
  split(items[below(size) + 1], halves, "=")
  en[slot] = halves[1]
  ar[slot] = halves[2]
}

function arabic_digits(number,   at, digits) {
  for (at = 1; at <= length(number); at++) digits = digits digit[substr(number, at, 1) + 1]
  return digits
}

BEGIN {
  seed = 1
  split("٠ ١ ٢ ٣ ٤ ٥ ٦ ٧ ٨ ٩", digit, " ")
  left_to_right = "\342\200\216"
  styles = "Grilled=مشوي;Fried=مقلي;Fresh=طازج;Smoked=مُدَخَّن;Spicy=حار;Cold=بارد"
  dishes = "chicken=دجاج;lamb=لحم ضأن;fish=سمك;rice=أرز;bread=خبز;cheese=جبن;eggplant=باذنجان;" \
    "shrimp=روبيان;lentils=عدس;eggs=بيض;hummus=حُمُّص;salmon=سلمون"
  cities = "Doha=الدوحة;Dubai=دبي;Muscat=مسقط;Riyadh=الرياض;Cairo=القاهرة;London=لندن;" \
    "Paris=باريس;Abu Dhabi=أبو ظبي;Kuwait=الكويت;Mumbai=مومباي"
  requests = "fasten your seat belt=ربط حزام المقعد;stow your table=طي الطاولة;" \
    "return to your seat=العودة إلى مقعدك;open the window shade=فتح غطاء النافذة"
  times = "before takeoff=قبل الإقلاع;before landing=قبل الهبوط;now=الآن"

  for (line = 0; line < count; line++) {
    kind = below(4)
    number = 10 + below(990)
    if (kind == 0) {
      pick(1, styles); pick(2, dishes); pick(3, dishes)
      print en[1] " " en[2] " with " en[3] ", " number " calories\t" \
        ar[2] " " ar[1] " مع " ar[3] "، " arabic_digits(number) " سعرة حرارية"
    } else if (kind == 1) {
      pick(1, cities); gate = substr("ABCD", below(4) + 1, 1) (1 + below(40))
      print "Flight GF" number " to " en[1] " leaves from gate " gate ".\t" \
        "تغادر الرحلة " left_to_right "GF" number " إلى " ar[1] " من البوابة " gate "."
    } else if (kind == 2) {
      pick(1, requests); pick(2, times)
      print "Please " en[1] " " en[2] ".\tيُرجى " ar[1] " " ar[2] "."
    } else {
      pick(1, cities); name = "Sky"
      for (letters = 0; letters < 3; letters++) name = name sprintf("%c", 97 + below(26))
      print "Earn " number " miles at " name " hotels in " en[1] "\t" \
        "اكسب " arabic_digits(number) " ميل في فنادق " name " في " ar[1]
    }
  }
}'
