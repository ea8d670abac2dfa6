date,donor,campaign,type,amount
2022-11-28,gita@example.org,Winter shelter,gift,150.00
2023-03-14,ann@example.org,Food bank,gift,200.00
2023-12-18,hugo@example.org,Winter shelter,gift,400.00
2024-01-09,bo@example.org,Winter shelter,gift,300.00
2024-01-22,cyrus@example.org,Winter shelter,gift,450.00
2024-02-01,dee@example.org,Food bank,gift,60.00
2024-02-17,emil@example.org,Winter shelter,gift,250.00
2024-03-14,ann@example.org,Food bank,gift,200.00
2024-04-02,farah@example.org,Food bank,gift,500.00
2024-05-01,dee@example.org,Food bank,gift,60.00
2024-05-20,,Food bank,gift,20.00
2024-06-08,ines@example.org,Food bank,gift,120.00
2024-12-18,hugo@example.org,Winter shelter,gift,400.00
2025-01-12,bo@example.org,Winter shelter,gift,100.00
2025-01-30,gita@example.org,Winter shelter,gift,75.50
2025-02-01,dee@example.org,Food bank,gift,60.00
2025-03-14,ann@example.org,Food bank,gift,260.00
2025-04-04,farah@example.org,Food bank,gift,500.00
2025-04-11,farah@example.org,Food bank,refund,150.00
2025-04-25,oak-trust,Food bank,gift,2500.00
2025-05-01,dee@example.org,Food bank,gift,60.00
2025-06-02,,Food bank,gift,35.00
2025-06-15,jun@example.org,Food bank,gift,40.00
