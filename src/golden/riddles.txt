0 4 Nia 3 45, Emeka 5 60, Suki 13 35, Chen 19 60; [max_kilos(125), never_alone_together(0, 3), never_alone_together(2, 3)]; 45
0 5 Val 1 55, Gita 4 55, Lulu 5 55, Zara 18 80, Diego 19 55; [max_kilos(135), never_alone_together(0, 2), never_alone_together(1, 2)]; 48
0 6 Hana 2 70, Diego 4 30, Zara 5 35, Max 10 35, Jamal 13 45, Rex 18 55; [max_people(2), never_without(2, 5, 1)]; 53
0 7 Pablo 2 45, Rosa 4 70, Nia 5 75, Juno 7 65, Finn 14 70, Zoe 19 60, Max 20 80; [max_people(2), never_alone_together(3, 4), never_without(3, 6, 2)]; 66
0 8 Greta 2 60, Esme 3 30, Omar 4 70, Bea 10 40, Amir 12 40, Vera 13 45, Juno 19 45, Finn 20 65; [max_people(3), never_without(0, 2, 7)]; 52
1 4 Gita 3 75, Juno 5 50, Milo 6 60, Sam 11 60; [max_kilos(135), never_alone_together(0, 3), never_alone_together(1, 3)]; 29
1 5 Theo 1 30, Vera 5 55, Ravi 9 80, Pia 10 55, Anya 14 60; [max_people(2), never_without(2, 3, 1), never_without(2, 4, 3), never_without(0, 4, 1)]; 54
1 6 Kit 4 65, Sven 5 35, Noor 10 75, Dev 11 65, Eli 14 65, Amir 18 55; [max_kilos(150), never_alone_together(2, 3)]; 65
1 7 Lulu 2 65, Tess 4 30, Ben 5 55, Ravi 10 75, Emeka 15 65, Max 17 35, Hugo 20 35; [max_people(2), never_without(3, 5, 1)]; 70
1 8 Cleo 3 65, Dora 4 45, Gita 5 45, Eli 11 75, Rex 15 50, Zed 17 80, Pablo 19 65, Hal 20 45; [max_kilos(145), never_without(3, 6, 1)]; 81
2 4 Leo 2 70, Tariq 3 50, Omar 6 50, Suki 7 55; [max_kilos(125), never_alone_together(0, 1), never_alone_together(0, 3)]; 21
2 5 Chen 1 40, Ada 4 50, Dev 6 70, Juno 15 50, Zara 16 40; [max_people(2), never_without(1, 4, 2), never_without(0, 2, 4), never_alone_together(2, 4)]; 50
2 6 Rosa 4 60, Bea 5 40, Farah 9 45, Hana 12 35, Sam 16 70, Noor 17 30; [max_people(2), never_without(1, 5, 2)]; 65
2 7 Jo 1 80, Lena 3 60, Ravi 4 35, Sven 6 55, Omar 9 70, Emeka 11 80, Anya 15 55; [max_people(2), never_without(3, 6, 1)]; 49
2 8 Hal 1 75, Milo 3 75, Sven 4 80, Amir 5 45, Omar 7 35, Ravi 11 30, Ben 16 50, Diego 20 55; [max_people(3), never_without(3, 7, 0), never_without(1, 5, 3), never_without(6, 7, 1)]; 50
999999999 4 Farah 1 40, Chen 4 45, Ned 12 40, Dora 14 55; [max_kilos(120), never_without(0, 1, 3), never_alone_together(0, 3), never_without(2, 3, 0)]; 55
999999999 5 Mina 1 30, Theo 2 70, Kai 7 50, Suki 14 40, Val 20 65; [max_people(2), never_alone_together(0, 1)]; 45
999999999 6 Lena 2 80, Max 5 65, Gita 6 45, Ben 13 65, Vik 19 65, Hana 20 40; [max_kilos(115), never_alone_together(1, 2), never_without(0, 4, 3), never_alone_together(1, 5)]; 95
999999999 7 Emeka 1 35, Ben 5 30, Ned 6 65, Greta 9 40, Ravi 14 70, Dora 16 35, Pablo 17 35; [max_people(3), never_without(1, 4, 2), never_without(0, 3, 2)]; 43
999999999 8 Hal 3 55, Nia 5 50, Gita 7 40, Kofi 8 80, Farah 10 40, Carlos 13 40, Jamal 18 40, Omar 20 65; [max_people(2), never_alone_together(0, 5), never_without(5, 7, 0)]; 95
-1 4 Zoe 1 60, Pia 3 40, Tariq 4 70, Mina 5 55; [max_people(2), never_alone_together(0, 3), never_alone_together(1, 3)]; 15
-1 5 Lulu 2 55, Finn 4 50, Zed 5 65, Bruno 9 50, Hal 18 60; [max_kilos(145), never_alone_together(0, 3), never_without(1, 3, 0)]; 43
-1 6 Nia 1 65, Pablo 3 55, Sam 4 35, Eli 6 70, Tariq 7 55, Jamal 19 35; [max_kilos(100), never_without(1, 2, 0), never_without(3, 4, 1), never_without(0, 3, 5)]; 88
-1 7 Rex 2 80, Zara 4 35, Lulu 14 50, Noor 15 80, Anya 16 30, Tess 17 55, Otto 20 50; [max_kilos(115), never_without(1, 5, 2), never_without(0, 6, 5), never_without(2, 6, 3)]; 86
-1 8 Ravi 3 65, Freya 4 55, Tess 5 60, Jo 11 80, Cleo 13 45, Kofi 14 75, Esme 17 45, Suki 18 40; [max_people(3), never_without(0, 4, 7), never_without(1, 2, 3)]; 57
