1	15 Nisan 5787	ט״ו בניסן תשפ״ז	22 April 2027	22 באפריל 2027
2	23 Tevet 5760	כ״ג בטבת תש״ס	1 January 2000	1 בינואר 2000
3 either	14 Adar I 5784	י״ד באדר א׳ תשפ״ד	23 February 2024	23 בפברואר 2024
3 or	14 Adar II 5784	י״ד באדר ב׳ תשפ״ד	24 March 2024	24 במרץ 2024
4	16 Adar II 5784	ט״ז באדר ב׳ תשפ״ד	26 March 2024	26 במרץ 2024
6	1 Tishrei 5787	א׳ בתשרי תשפ״ז	11 September 2026, after sunset	11 בספטמבר 2026, אחרי השקיעה
7	5 Iyar 5708	ה׳ באייר תש״ח	14 May 1948	14 במאי 1948
8	refused: either number could be the month
9	refused: that year has no such date
