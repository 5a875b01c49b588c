ט"ו ניסן תשפ"ז
Teves 23rd, 5760
14 Adar 5784
י"ו אדר ב' התשפ"ד

11 September 2026, after sunset
1948-05-14
3/4/1985
30 Kislev 5784
