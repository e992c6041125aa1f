{"stet_version":2,"current":{"layers":[[true,true,true,true,true,true,true,true,true,true,true,true,false,false,false,false,false,false,false,false,false,false,false,false,false,false,false,false,false,false,false,false,false,false,false,false,false,false,false,false,false,false,false,false,true,true,true,true,true,true,true,true,true,true,true,true,true,true,true,true,false,false,false,false,false,false,false,false,false,false,false,false,false,false,false,false,false,false,false,false,false,false,false,false,false,false,false,false,false,false,false,false,true,true,true,true,true,true,true,true,true,true,true,true,true,true,true,true,false,false,false,false,false,false,false,false,false,false,false,false,false,false,false,false,false,false,false,false,false,false,false,false,false,false,false,false,false,false,false,false,true,true,true,true,true,true,true,true,true,true,true,true,true,true,true,true,false,false,false,false,false,false,false,false,false,false,false,false,false,false,false,false,false,false,false,false,false,false,false,false,false,false,false,false,false,false,false,false,true,true,true,true,true,true,true,true,true,true,true,true,true,true,true,true,false,false,false,false,false,false,false,false,false,false,false,false,false,false,false,false,false,false,false,false,false,false,false,false,false,false,false,false,false,false,false,false,true,true,true,true,true,true,true,true,true,true,true,true,true,true,true,true,false,false,false,false,false,false,false,false,false,false,false,false,false,false,false,false,false,false,false,false,false,false,false,false,false,false,false,false,false,false,false,false,true,true,true,true,true,true,true,true,true,true,true,true,true,true,true,true,false,false,false,false,false,false,false,false,false,false,false,false,false,false,false,false,false,false,false,false,false,false,false,false,false,false,false,false,false,false,false,false,true,true,true,true],[false,false,false,false,false,false,false,false,false,false,false,false,false,false,false,false,false,false,false,false,false,false,false,false,false,false,false,false,false,false,false,false,false,false,false,false,false,false,false,false,false,false,false,false,false,false,false,false,false,false,false,false,false,false,false,false,false,false,false,false,false,false,false,false,false,false,false,false,false,false,false,false,false,false,false,false,false,false,false,false,false,false,false,false,false,false,false,false,false,false,false,false,false,false,false,false,false,false,false,false,false,false,false,false,false,false,false,false,false,false,false,false,false,false,false,false,false,false,false,false,false,false,false,false,false,false,false,false,false,false,false,false,false,false,false,false,false,false,false,false,false,false,false,false,false,false,false,false,false,false,false,false,false,false,false,false,false,false,false,false,false,false,false,false,false,false,false,false,false,false,false,false,false,false,false,false,false,false,false,false,false,false,false,false,false,false,false,false,false,false,false,false,false,false,false,false,false,false,false,false,false,false,false,false,false,false,false,false,false,false,false,false,false,false,false,false,false,false,false,false,false,false,false,false,false,false,false,false,false,false,false,false,false,false,false,false,false,false,false,false,true,true,true,true,true,true,true,true,true,true,true,true,true,true,true,true,true,true,true,true,true,true,true,true,true,true,true,true,true,true,true,true,true,true,true,true,true,true,true,true,true,true,true,true,true,true,true,true,true,true,true,true,true,true,true,true,true,true,true,true,true,true,true,true,true,true,true,true,true,true,true,true,true,true,true,true,true,true,true,true,true,true,true,true,true,true,true,true,true,true,true,true,true,true,true,true],[true,true,true,true,true,true,true,true,true,true,true,true,true,true,true,true,true,true,true,true,true,true,true,true,true,true,true,true,true,true,true,true,true,true,true,true,true,true,true,true,true,true,true,true,true,true,true,true,false,false,false,false,false,false,false,false,false,false,false,false,false,false,false,false,false,false,false,false,false,false,false,false,false,false,false,false,false,false,false,false,false,false,false,false,false,false,false,false,false,false,false,false,false,false,false,false,false,false,false,false,false,false,false,false,false,false,false,false,false,false,false,false,false,false,false,false,false,false,false,false,false,false,false,false,false,false,false,false,false,false,false,false,false,false,false,false,false,false,false,false,false,false,false,false,false,false,false,false,false,false,false,false,false,false,false,false,false,false,false,false,false,false,false,false,false,false,false,false,false,false,false,false,false,false,false,false,false,false,false,false,false,false,false,false,false,false,false,false,false,false,false,false,false,false,false,false,false,false,false,false,false,false,false,false,false,false,false,false,false,false,false,false,false,false,false,false,false,false,false,false,false,false,false,false,false,false,false,false,false,false,false,false,false,false,false,false,false,false,false,false,false,false,false,false,false,false,false,false,false,false,false,false,false,false,false,false,false,false,false,false,false,false,false,false,false,false,false,false,false,false,false,false,false,false,false,false,false,false,false,false,false,false,false,false,false,false,false,false,false,false,false,false,false,false,false,false,false,false,false,false,false,false,false,false,false,false,false,false,false,false,false,false,false,false,false,false,false,false,false,false,false,false,false,false,false,false,false,false,false,false,false,false,false,false,false,false]],"terms":{"rates":[25.00,50.00,100.00,50.00],"is_competing":[false,false,true,false,true,true]},"overtime_after":40.00},"proposed":{"layers":[[true,true,true,true,true,true,true,true,true,true,true,true,false,false,false,false,false,false,false,false,false,false,false,false,false,false,false,false,false,false,false,false,false,false,false,false,false,false,false,false,true,true,true,true,true,true,true,true,true,true,true,true,true,true,true,true,true,true,true,true,false,false,false,false,false,false,false,false,false,false,false,false,false,false,false,false,false,false,false,false,false,false,false,false,false,false,false,false,true,true,true,true,true,true,true,true,true,true,true,true,true,true,true,true,true,true,true,true,false,false,false,false,false,false,false,false,false,false,false,false,false,false,false,false,false,false,false,false,false,false,false,false,false,false,false,false,true,true,true,true,true,true,true,true,true,true,true,true,true,true,true,true,true,true,true,true,false,false,false,false,false,false,false,false,false,false,false,false,false,false,false,false,false,false,false,false,false,false,false,false,false,false,false,false,true,true,true,true,true,true,true,true,true,true,true,true,true,true,true,true,true,true,true,true,false,false,false,false,false,false,false,false,false,false,false,false,false,false,false,false,false,false,false,false,false,false,false,false,false,false,false,false,true,true,true,true,true,true,true,true,true,true,true,true,true,true,true,true,true,true,true,true,false,false,false,false,false,false,false,false,false,false,false,false,false,false,false,false,false,false,false,false,false,false,false,false,false,false,false,false,true,true,true,true,true,true,true,true,true,true,true,true,true,true,true,true,true,true,true,true,false,false,false,false,false,false,false,false,false,false,false,false,false,false,false,false,false,false,false,false,false,false,false,false,false,false,false,false,true,true,true,true,true,true,true,true],[false,false,false,false,false,false,false,false,false,false,false,false,false,false,false,false,false,false,false,false,false,false,false,false,false,false,false,false,false,false,false,false,false,false,false,false,false,false,false,false,false,false,false,false,false,false,false,false,false,false,false,false,false,false,false,false,false,false,false,false,false,false,false,false,false,false,false,false,false,false,false,false,false,false,false,false,false,false,false,false,false,false,false,false,false,false,false,false,false,false,false,false,false,false,false,false,false,false,false,false,false,false,false,false,false,false,false,false,false,false,false,false,false,false,false,false,false,false,false,false,false,false,false,false,false,false,false,false,false,false,false,false,false,false,false,false,false,false,false,false,false,false,false,false,false,false,false,false,false,false,false,false,false,false,false,false,false,false,false,false,false,false,false,false,false,false,false,false,false,false,false,false,false,false,false,false,false,false,false,false,false,false,false,false,false,false,false,false,false,false,false,false,false,false,false,false,false,false,false,false,false,false,false,false,false,false,false,false,false,false,false,false,false,false,false,false,false,false,false,false,false,false,false,false,false,false,false,false,false,false,false,false,false,false,false,false,false,false,false,false,false,false,false,false,false,false,false,false,false,false,false,false,false,false,false,false,false,false,false,false,false,false,false,false,true,true,true,true,true,true,true,true,true,true,true,true,true,true,true,true,true,true,true,true,true,true,true,true,true,true,true,true,true,true,true,true,true,true,true,true,true,true,true,true,true,true,true,true,true,true,true,true,true,true,true,true,true,true,true,true,true,true,true,true,true,true,true,true,true,true,true,true,true,true,true,true],[true,true,true,true,true,true,true,true,true,true,true,true,true,true,true,true,true,true,true,true,true,true,true,true,true,true,true,true,true,true,true,true,true,true,true,true,true,true,true,true,true,true,true,true,true,true,true,true,false,false,false,false,false,false,false,false,false,false,false,false,false,false,false,false,false,false,false,false,false,false,false,false,false,false,false,false,false,false,false,false,false,false,false,false,false,false,false,false,false,false,false,false,false,false,false,false,false,false,false,false,false,false,false,false,false,false,false,false,false,false,false,false,false,false,false,false,false,false,false,false,false,false,false,false,false,false,false,false,false,false,false,false,false,false,false,false,false,false,false,false,false,false,false,false,false,false,false,false,false,false,false,false,false,false,false,false,false,false,false,false,false,false,false,false,false,false,false,false,false,false,false,false,false,false,false,false,false,false,false,false,false,false,false,false,false,false,false,false,false,false,false,false,false,false,false,false,false,false,false,false,false,false,false,false,false,false,false,false,false,false,false,false,false,false,false,false,false,false,false,false,false,false,false,false,false,false,false,false,false,false,false,false,false,false,false,false,false,false,false,false,false,false,false,false,false,false,false,false,false,false,false,false,false,false,false,false,false,false,false,false,false,false,false,false,false,false,false,false,false,false,false,false,false,false,false,false,false,false,false,false,false,false,false,false,false,false,false,false,false,false,false,false,false,false,false,false,false,false,false,false,false,false,false,false,false,false,false,false,false,false,false,false,false,false,false,false,false,false,false,false,false,false,false,false,false,false,false,false,false,false,false,false,false,false,false,false]],"terms":{"rates":[30.00,50.00,100.00,50.00],"is_competing":[true,false,true,false,true,true]},"overtime_after":38.00},"holiday_days":[20909],"timesheet":"Worker, Date, Start, End, Rate, Break\nAmara Okafor, 2027-03-29, 22:00, 06:00, 24.50, 30\nAmara Okafor, 2027-03-30, 22:00, 06:00, 24.50, 30\nAmara Okafor, 2027-03-31, 22:00, 06:00, 24.50, 30\nAmara Okafor, 2027-04-01, 22:00, 06:00, 24.50, 30\nAmara Okafor, 2027-04-02, 22:00, 06:00, 24.50, 30\nBen Kowalski, 2027-03-30, 06:00, 14:00, 22.00, 30\nBen Kowalski, 2027-03-31, 06:00, 14:00, 22.00, 30\nBen Kowalski, 2027-04-01, 06:00, 14:00, 22.00, 30\nBen Kowalski, 2027-04-02, 06:00, 14:00, 22.00, 30\nBen Kowalski, 2027-04-03, 06:00, 14:00, 22.00, 30\nCarmen Ruiz, 2027-03-29, 14:00, 22:00, 23.25, 30\nCarmen Ruiz, 2027-03-30, 14:00, 22:00, 23.25, 30\nCarmen Ruiz, 2027-03-31, 14:00, 22:00, 23.25, 30\nCarmen Ruiz, 2027-04-01, 14:00, 22:00, 23.25, 30\nCarmen Ruiz, 2027-04-02, 14:00, 22:00, 23.25, 30\nDev Patel, 2027-04-02, 18:00, 06:00, 26.40, 45\nDev Patel, 2027-04-03, 18:00, 06:00, 26.40, 45\nDev Patel, 2027-04-04, 18:00, 06:00, 26.40, 45\nElin Berg, 2027-03-30, 08:00, 16:00, 21.80, 30\nElin Berg, 2027-03-31, 08:00, 16:00, 21.80, 30\nElin Berg, 2027-04-01, 08:00, 16:00, 21.80, 30\nElin Berg, 2027-04-02, 08:00, 16:00, 21.80, 30\nFemi Adeyemi, 2027-03-30, 06:00, 17:00, 28.10, 45\nFemi Adeyemi, 2027-03-31, 06:00, 17:00, 28.10, 45\nFemi Adeyemi, 2027-04-01, 06:00, 17:00, 28.10, 45\nFemi Adeyemi, 2027-04-02, 06:00, 17:00, 28.10, 45\nFemi Adeyemi, 2027-04-04, 07:00, 12:00, 28.10, 0\nGrace Liu, 2027-03-29, 20:00, 04:00, 22.75, 30\nGrace Liu, 2027-03-30, 20:00, 04:00, 22.75, 30\nGrace Liu, 2027-03-31, 20:00, 04:00, 22.75, 30\nGrace Liu, 2027-04-01, 20:00, 04:00, 22.75, 30\nHugo Martin, 2027-03-31, 16:00, 21:00, 19.60, 0\nHugo Martin, 2027-04-03, 06:00, 18:00, 19.60, 45\nHugo Martin, 2027-04-04, 06:00, 18:00, 19.60, 45\nInes Duarte, 2027-03-31, 22:00, 06:00, 25.00, 30\nInes Duarte, 2027-04-01, 22:00, 06:00, 25.00, 30\nInes Duarte, 2027-04-03, 22:00, 06:00, 25.00, 30\nInes Duarte, 2027-04-04, 22:00, 06:00, 25.00, 30\nJonas Weber, 2027-03-29, 04:30, 12:30, 23.90, 30\nJonas Weber, 2027-03-30, 04:30, 13:30, 23.90, 30\nJonas Weber, 2027-03-31, 04:30, 13:30, 23.90, 30\nJonas Weber, 2027-04-01, 04:30, 13:30, 23.90, 30\nJonas Weber, 2027-04-02, 04:30, 13:30, 23.90, 30\nKiri Tane, 2027-03-30, 14:00, 23:00, 20.40, 30\nKiri Tane, 2027-03-31, 14:00, 23:00, 20.40, 30\nKiri Tane, 2027-04-01, 14:00, 23:00, 20.40, 30\nKiri Tane, 2027-04-02, 14:00, 23:00, 20.40, 30\nKiri Tane, 2027-04-04, 14:00, 22:00, 20.40, 30\nLena Novak, 2027-03-30, 09:00, 17:30, 27.30, 30\nLena Novak, 2027-03-31, 09:00, 17:30, 27.30, 30\nLena Novak, 2027-04-01, 09:00, 17:30, 27.30, 30\nLena Novak, 2027-04-02, 09:00, 17:30, 27.30, 30\n"}