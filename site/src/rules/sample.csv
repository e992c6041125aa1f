Worker, Date, Start, End, Rate, Break
Amara Okafor, 2027-03-29, 22:00, 06:00, 24.50, 30
Amara Okafor, 2027-03-30, 22:00, 06:00, 24.50, 30
Amara Okafor, 2027-03-31, 22:00, 06:00, 24.50, 30
Amara Okafor, 2027-04-01, 22:00, 06:00, 24.50, 30
Amara Okafor, 2027-04-02, 22:00, 06:00, 24.50, 30
Ben Kowalski, 2027-03-30, 06:00, 14:00, 22.00, 30
Ben Kowalski, 2027-03-31, 06:00, 14:00, 22.00, 30
Ben Kowalski, 2027-04-01, 06:00, 14:00, 22.00, 30
Ben Kowalski, 2027-04-02, 06:00, 14:00, 22.00, 30
Ben Kowalski, 2027-04-03, 06:00, 14:00, 22.00, 30
Carmen Ruiz, 2027-03-29, 14:00, 22:00, 23.25, 30
Carmen Ruiz, 2027-03-30, 14:00, 22:00, 23.25, 30
Carmen Ruiz, 2027-03-31, 14:00, 22:00, 23.25, 30
Carmen Ruiz, 2027-04-01, 14:00, 22:00, 23.25, 30
Carmen Ruiz, 2027-04-02, 14:00, 22:00, 23.25, 30
Dev Patel, 2027-04-02, 18:00, 06:00, 26.40, 45
Dev Patel, 2027-04-03, 18:00, 06:00, 26.40, 45
Dev Patel, 2027-04-04, 18:00, 06:00, 26.40, 45
Elin Berg, 2027-03-30, 08:00, 16:00, 21.80, 30
Elin Berg, 2027-03-31, 08:00, 16:00, 21.80, 30
Elin Berg, 2027-04-01, 08:00, 16:00, 21.80, 30
Elin Berg, 2027-04-02, 08:00, 16:00, 21.80, 30
Femi Adeyemi, 2027-03-30, 06:00, 17:00, 28.10, 45
Femi Adeyemi, 2027-03-31, 06:00, 17:00, 28.10, 45
Femi Adeyemi, 2027-04-01, 06:00, 17:00, 28.10, 45
Femi Adeyemi, 2027-04-02, 06:00, 17:00, 28.10, 45
Femi Adeyemi, 2027-04-04, 07:00, 12:00, 28.10, 0
Grace Liu, 2027-03-29, 20:00, 04:00, 22.75, 30
Grace Liu, 2027-03-30, 20:00, 04:00, 22.75, 30
Grace Liu, 2027-03-31, 20:00, 04:00, 22.75, 30
Grace Liu, 2027-04-01, 20:00, 04:00, 22.75, 30
Hugo Martin, 2027-03-31, 16:00, 21:00, 19.60, 0
Hugo Martin, 2027-04-03, 06:00, 18:00, 19.60, 45
Hugo Martin, 2027-04-04, 06:00, 18:00, 19.60, 45
Ines Duarte, 2027-03-31, 22:00, 06:00, 25.00, 30
Ines Duarte, 2027-04-01, 22:00, 06:00, 25.00, 30
Ines Duarte, 2027-04-03, 22:00, 06:00, 25.00, 30
Ines Duarte, 2027-04-04, 22:00, 06:00, 25.00, 30
Jonas Weber, 2027-03-29, 04:30, 12:30, 23.90, 30
Jonas Weber, 2027-03-30, 04:30, 13:30, 23.90, 30
Jonas Weber, 2027-03-31, 04:30, 13:30, 23.90, 30
Jonas Weber, 2027-04-01, 04:30, 13:30, 23.90, 30
Jonas Weber, 2027-04-02, 04:30, 13:30, 23.90, 30
Kiri Tane, 2027-03-30, 14:00, 23:00, 20.40, 30
Kiri Tane, 2027-03-31, 14:00, 23:00, 20.40, 30
Kiri Tane, 2027-04-01, 14:00, 23:00, 20.40, 30
Kiri Tane, 2027-04-02, 14:00, 23:00, 20.40, 30
Kiri Tane, 2027-04-04, 14:00, 22:00, 20.40, 30
Lena Novak, 2027-03-30, 09:00, 17:30, 27.30, 30
Lena Novak, 2027-03-31, 09:00, 17:30, 27.30, 30
Lena Novak, 2027-04-01, 09:00, 17:30, 27.30, 30
Lena Novak, 2027-04-02, 09:00, 17:30, 27.30, 30
