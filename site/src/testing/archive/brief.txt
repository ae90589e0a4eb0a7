1. Policy opened
Hindsight Mutual Policy schedule Policy 1001, document 1 Issued Mar 28, 2026
Ana Ruiz 1 Elm Road Policy year: Apr 1, 2026 – Mar 31, 2027
Cover at the start of the year
At 1 Elm Road, Suburbs, with a deductible of $500.
Bike, insured for $2,000 $120.00 a year
Tandem, insured for $3,100 $186.00 a year
Policy fee $36.50 a year
The premium
Period Days Old yearly rate New yearly rate Difference
Apr 1, 2026 – Mar 31, 2027 365 $0.00 $342.50 +$342.50
Premium for the year $342.50
Billed before this $0.00
Charge $342.50

2. Bike revalued to $1,500, from Aug 10, 2026
Hindsight Mutual Revised policy schedule Policy 1001, document 2 Issued Aug 10, 2026
Ana Ruiz 1 Elm Road Policy year: Apr 1, 2026 – Mar 31, 2027
Why this supersedes document 1
Entered: Bike revalued to $1,500, from Aug 10, 2026.
Cover at the start of the year
At 1 Elm Road, Suburbs, with a deductible of $500.
Bike, insured for $2,000 $120.00 a year
Tandem, insured for $3,100 $186.00 a year
Policy fee $36.50 a year
Changes to that cover
Bike revalued to $1,500 Aug 10, 2026
The premium
Period Days Old yearly rate New yearly rate Difference
Apr 1, 2026 – Aug 9, 2026 131 $342.50 $342.50 $0.00
Aug 10, 2026 – Mar 31, 2027 234 $342.50 $312.50 −$19.23
Premium for the year $323.27
Billed before this $342.50
Refund $19.23

3. Bike removed, from May 4, 2026
Hindsight Mutual Revised policy schedule Policy 1001, document 3 Issued Sep 2, 2026
Ana Ruiz 1 Elm Road Policy year: Apr 1, 2026 – Mar 31, 2027
Why this supersedes document 2
Entered: Bike removed, from May 4, 2026.
No longer made sense: Bike revalued to $1,500, from Aug 10, 2026. Replaced by: Tandem revalued to $1,500.
Cover at the start of the year
At 1 Elm Road, Suburbs, with a deductible of $500.
Bike, insured for $2,000 $120.00 a year
Tandem, insured for $3,100 $186.00 a year
Policy fee $36.50 a year
Changes to that cover
Bike removed May 4, 2026
Tandem revalued to $1,500 Aug 10, 2026
The premium
Period Days Old yearly rate New yearly rate Difference
Apr 1, 2026 – May 3, 2026 33 $342.50 $342.50 $0.00
May 4, 2026 – Aug 9, 2026 98 $342.50 $222.50 −$32.22
Aug 10, 2026 – Mar 31, 2027 234 $312.50 $126.50 −$119.25
Premium for the year $171.80
Billed before this $323.27
Refund $151.47

4. Corrected: Bike removed, from Jun 15, 2026
Hindsight Mutual Revised policy schedule Policy 1001, document 4 Issued Sep 9, 2026
Ana Ruiz 1 Elm Road Policy year: Apr 1, 2026 – Mar 31, 2027
Why this supersedes document 3
Withdrawn: Bike removed, from May 4, 2026.
Entered: Bike removed, from Jun 15, 2026.
Brought back: Bike revalued to $1,500, from Aug 10, 2026.
Taken out: Tandem revalued to $1,500, from Aug 10, 2026.
No longer made sense: Bike revalued to $1,500, from Aug 10, 2026. Replaced by: Bike added at $1,500.
Cover at the start of the year
At 1 Elm Road, Suburbs, with a deductible of $500.
Bike, insured for $2,000 $120.00 a year
Tandem, insured for $3,100 $186.00 a year
Policy fee $36.50 a year
Changes to that cover
Bike removed Jun 15, 2026
Bike added at $1,500 Aug 10, 2026
The premium
Period Days Old yearly rate New yearly rate Difference
Apr 1, 2026 – May 3, 2026 33 $342.50 $342.50 $0.00
May 4, 2026 – Jun 14, 2026 42 $222.50 $342.50 +$13.81
Jun 15, 2026 – Aug 9, 2026 56 $222.50 $222.50 $0.00
Aug 10, 2026 – Mar 31, 2027 234 $126.50 $312.50 +$119.25
Premium for the year $304.86
Billed before this $171.80
Charge $133.06

5. Withdrawn: Bike removed, from Jun 15, 2026
Hindsight Mutual Revised policy schedule Policy 1001, document 5 Issued Oct 1, 2026
Ana Ruiz 1 Elm Road Policy year: Apr 1, 2026 – Mar 31, 2027
Why this supersedes document 4
Withdrawn: Bike removed, from Jun 15, 2026.
Brought back: Bike revalued to $1,500, from Aug 10, 2026.
Taken out: Bike added at $1,500, from Aug 10, 2026.
Cover at the start of the year
At 1 Elm Road, Suburbs, with a deductible of $500.
Bike, insured for $2,000 $120.00 a year
Tandem, insured for $3,100 $186.00 a year
Policy fee $36.50 a year
Changes to that cover
Bike revalued to $1,500 Aug 10, 2026
The premium
Period Days Old yearly rate New yearly rate Difference
Apr 1, 2026 – Jun 14, 2026 75 $342.50 $342.50 $0.00
Jun 15, 2026 – Aug 9, 2026 56 $222.50 $342.50 +$18.41
Aug 10, 2026 – Mar 31, 2027 234 $312.50 $312.50 $0.00
Premium for the year $323.27
Billed before this $304.86
Charge $18.41

6. Bike removed, from Nov 20, 2026
Hindsight Mutual Revised policy schedule Policy 1001, document 6 Issued Nov 20, 2026
Ana Ruiz 1 Elm Road Policy year: Apr 1, 2026 – Mar 31, 2027
Why this supersedes document 5
Entered: Bike removed, from Nov 20, 2026.
Cover at the start of the year
At 1 Elm Road, Suburbs, with a deductible of $500.
Bike, insured for $2,000 $120.00 a year
Tandem, insured for $3,100 $186.00 a year
Policy fee $36.50 a year
Changes to that cover
Bike revalued to $1,500 Aug 10, 2026
Bike removed Nov 20, 2026
The premium
Period Days Old yearly rate New yearly rate Difference
Apr 1, 2026 – Aug 9, 2026 131 $342.50 $342.50 $0.00
Aug 10, 2026 – Nov 19, 2026 102 $312.50 $312.50 $0.00
Nov 20, 2026 – Mar 31, 2027 132 $312.50 $222.50 −$32.55
Premium for the year $290.72
Billed before this $323.27
Refund $32.55

7. Bike removed, from Oct 12, 2026
Hindsight Mutual Revised policy schedule Policy 1001, document 7 Issued Dec 3, 2026
Ana Ruiz 1 Elm Road Policy year: Apr 1, 2026 – Mar 31, 2027
Why this supersedes document 6
Entered: Bike removed, from Oct 12, 2026.
No longer made sense: Bike removed, from Nov 20, 2026. Replaced by: Tandem removed.
Cover at the start of the year
At 1 Elm Road, Suburbs, with a deductible of $500.
Bike, insured for $2,000 $120.00 a year
Tandem, insured for $3,100 $186.00 a year
Policy fee $36.50 a year
Changes to that cover
Bike revalued to $1,500 Aug 10, 2026
Bike removed Oct 12, 2026
Tandem removed Nov 20, 2026
The premium
Period Days Old yearly rate New yearly rate Difference
Apr 1, 2026 – Aug 9, 2026 131 $342.50 $342.50 $0.00
Aug 10, 2026 – Oct 11, 2026 63 $312.50 $312.50 $0.00
Oct 12, 2026 – Nov 19, 2026 39 $312.50 $222.50 −$9.62
Nov 20, 2026 – Mar 31, 2027 132 $222.50 $36.50 −$67.27
Premium for the year $213.83
Billed before this $290.72
Refund $76.89

1. Policy opened
Hindsight Mutual Policy schedule Policy 1002, document 1 Issued Apr 1, 2026
Bo Lindqvist 3 Harbor Walk Policy year: Apr 1, 2026 – Mar 31, 2027
Cover at the start of the year
At 3 Harbor Walk, Coast, with a deductible of $250.
Furniture, insured for $38,000 $576.84 a year
Brooch, insured for $4,200 $143.45 a year
Cello, insured for $12,000 $341.55 a year
Laptop, insured for $1,900 $108.16 a year
Etching, insured for $1,250,000 $23,718.75 a year
Policy fee $36.50 a year
The premium
Period Days Old yearly rate New yearly rate Difference
Apr 1, 2026 – Mar 31, 2027 365 $0.00 $24,925.25 +$24,925.25
Premium for the year $24,925.25
Billed before this $0.00
Charge $24,925.25

2. Name changed to Bo Achterberg, from Jun 1, 2026
Hindsight Mutual Revised policy schedule Policy 1002, document 2 Issued May 5, 2026
Bo Lindqvist 3 Harbor Walk Policy year: Apr 1, 2026 – Mar 31, 2027
Why this supersedes document 1
Entered: Name changed to Bo Achterberg, from Jun 1, 2026.
Cover at the start of the year
At 3 Harbor Walk, Coast, with a deductible of $250.
Furniture, insured for $38,000 $576.84 a year
Brooch, insured for $4,200 $143.45 a year
Cello, insured for $12,000 $341.55 a year
Laptop, insured for $1,900 $108.16 a year
Etching, insured for $1,250,000 $23,718.75 a year
Policy fee $36.50 a year
Changes to that cover
Name changed to Bo Achterberg Jun 1, 2026
The premium
Period Days Old yearly rate New yearly rate Difference
Apr 1, 2026 – Mar 31, 2027 365 $24,925.25 $24,925.25 $0.00
Premium for the year $24,925.25
Billed before this $24,925.25
Nothing to pay $0.00

3. Moved to Mill Farm, Countryside, from Jul 14, 2026
Hindsight Mutual Revised policy schedule Policy 1002, document 3 Issued Jul 14, 2026
Bo Achterberg Mill Farm Policy year: Apr 1, 2026 – Mar 31, 2027
Why this supersedes document 2
Entered: Moved to Mill Farm, Countryside, from Jul 14, 2026.
Cover at the start of the year
At 3 Harbor Walk, Coast, with a deductible of $250.
Furniture, insured for $38,000 $576.84 a year
Brooch, insured for $4,200 $143.45 a year
Cello, insured for $12,000 $341.55 a year
Laptop, insured for $1,900 $108.16 a year
Etching, insured for $1,250,000 $23,718.75 a year
Policy fee $36.50 a year
Changes to that cover
Name changed to Bo Achterberg Jun 1, 2026
Moved to Mill Farm, Countryside Jul 14, 2026
The premium
Period Days Old yearly rate New yearly rate Difference
Apr 1, 2026 – Jul 13, 2026 104 $24,925.25 $24,925.25 $0.00
Jul 14, 2026 – Mar 31, 2027 261 $24,925.25 $12,857.98 −$8,628.93
Premium for the year $16,296.32
Billed before this $24,925.25
Refund $8,628.93

4. Deductible set to $1,000, from Sep 1, 2026
Hindsight Mutual Revised policy schedule Policy 1002, document 4 Issued Sep 1, 2026
Bo Achterberg Mill Farm Policy year: Apr 1, 2026 – Mar 31, 2027
Why this supersedes document 3
Entered: Deductible set to $1,000, from Sep 1, 2026.
Cover at the start of the year
At 3 Harbor Walk, Coast, with a deductible of $250.
Furniture, insured for $38,000 $576.84 a year
Brooch, insured for $4,200 $143.45 a year
Cello, insured for $12,000 $341.55 a year
Laptop, insured for $1,900 $108.16 a year
Etching, insured for $1,250,000 $23,718.75 a year
Policy fee $36.50 a year
Changes to that cover
Name changed to Bo Achterberg Jun 1, 2026
Moved to Mill Farm, Countryside Jul 14, 2026
Deductible set to $1,000 Sep 1, 2026
The premium
Period Days Old yearly rate New yearly rate Difference
Apr 1, 2026 – Jul 13, 2026 104 $24,925.25 $24,925.25 $0.00
Jul 14, 2026 – Aug 31, 2026 49 $12,857.98 $12,857.98 $0.00
Sep 1, 2026 – Mar 31, 2027 212 $12,857.98 $9,847.72 −$1,748.42
Premium for the year $14,547.90
Billed before this $16,296.32
Refund $1,748.42

5. Policy canceled, from May 15, 2026
Hindsight Mutual Revised policy schedule Policy 1002, document 5 Issued Sep 20, 2026
Bo Lindqvist Mill Farm Policy year: Apr 1, 2026 – Mar 31, 2027
Why this supersedes document 4
Entered: Policy canceled, from May 15, 2026.
No longer made sense: Name changed to Bo Achterberg, from Jun 1, 2026. Dropped.
No longer made sense: Moved to Mill Farm, Countryside, from Jul 14, 2026. Kept, with the policy reinstated that day.
Cover at the start of the year
At 3 Harbor Walk, Coast, with a deductible of $250.
Furniture, insured for $38,000 $576.84 a year
Brooch, insured for $4,200 $143.45 a year
Cello, insured for $12,000 $341.55 a year
Laptop, insured for $1,900 $108.16 a year
Etching, insured for $1,250,000 $23,718.75 a year
Policy fee $36.50 a year
Changes to that cover
Policy canceled May 15, 2026
Policy reinstated Jul 14, 2026
Moved to Mill Farm, Countryside Jul 14, 2026
Deductible set to $1,000 Sep 1, 2026
The premium
Period Days Old yearly rate New yearly rate Difference
Apr 1, 2026 – May 14, 2026 44 $24,925.25 $24,925.25 $0.00
May 15, 2026 – Jul 13, 2026 60 $24,925.25 $0.00 −$4,097.30
Jul 14, 2026 – Aug 31, 2026 49 $12,857.98 $12,857.98 $0.00
Sep 1, 2026 – Mar 31, 2027 212 $9,847.72 $9,847.72 $0.00
Premium for the year $10,450.60
Billed before this $14,547.90
Refund $4,097.30

6. Policy reinstated, from Jun 20, 2026
Hindsight Mutual Revised policy schedule Policy 1002, document 6 Issued Oct 8, 2026
Bo Lindqvist Mill Farm Policy year: Apr 1, 2026 – Mar 31, 2027
Why this supersedes document 5
Entered: Policy reinstated, from Jun 20, 2026.
No longer made sense: Policy reinstated, from Jul 14, 2026. Dropped.
Cover at the start of the year
At 3 Harbor Walk, Coast, with a deductible of $250.
Furniture, insured for $38,000 $576.84 a year
Brooch, insured for $4,200 $143.45 a year
Cello, insured for $12,000 $341.55 a year
Laptop, insured for $1,900 $108.16 a year
Etching, insured for $1,250,000 $23,718.75 a year
Policy fee $36.50 a year
Changes to that cover
Policy canceled May 15, 2026
Policy reinstated Jun 20, 2026
Moved to Mill Farm, Countryside Jul 14, 2026
Deductible set to $1,000 Sep 1, 2026
The premium
Period Days Old yearly rate New yearly rate Difference
Apr 1, 2026 – May 14, 2026 44 $24,925.25 $24,925.25 $0.00
May 15, 2026 – Jun 19, 2026 36 $0.00 $0.00 $0.00
Jun 20, 2026 – Jul 13, 2026 24 $0.00 $24,925.25 +$1,638.92
Jul 14, 2026 – Aug 31, 2026 49 $12,857.98 $12,857.98 $0.00
Sep 1, 2026 – Mar 31, 2027 212 $9,847.72 $9,847.72 $0.00
Premium for the year $12,089.52
Billed before this $10,450.60
Charge $1,638.92

1. Policy opened
Hindsight Mutual Policy schedule Policy 1003, document 1 Issued Apr 2, 2026
Cy Nakamura 9 Market Street Policy year: Apr 1, 2026 – Mar 31, 2027
Cover at the start of the year
At 9 Market Street, City center, with a deductible of $1,000.
Policy fee $39.00 a year
The premium
Period Days Old yearly rate New yearly rate Difference
Apr 1, 2026 – Mar 31, 2027 365 $0.00 $39.00 +$39.00
Premium for the year $39.00
Billed before this $0.00
Charge $39.00

2. Ring added at $6,500, from Jun 6, 2026
Hindsight Mutual Revised policy schedule Policy 1003, document 2 Issued Jun 6, 2026
Cy Nakamura 9 Market Street Policy year: Apr 1, 2026 – Mar 31, 2027
Why this supersedes document 1
Entered: Ring added at $6,500, from Jun 6, 2026.
Cover at the start of the year
At 9 Market Street, City center, with a deductible of $1,000.
Policy fee $39.00 a year
Changes to that cover
Ring added at $6,500 Jun 6, 2026
The premium
Period Days Old yearly rate New yearly rate Difference
Apr 1, 2026 – Jun 5, 2026 66 $39.00 $39.00 $0.00
Jun 6, 2026 – Mar 31, 2027 299 $39.00 $183.14 +$118.08
Premium for the year $157.08
Billed before this $39.00
Charge $118.08

3. Ring added at $5,000, from May 5, 2026
Hindsight Mutual Revised policy schedule Policy 1003, document 3 Issued Jul 7, 2026
Cy Nakamura 9 Market Street Policy year: Apr 1, 2026 – Mar 31, 2027
Why this supersedes document 2
Entered: Ring added at $5,000, from May 5, 2026.
No longer made sense: Ring added at $6,500, from Jun 6, 2026. Replaced by: Ring revalued to $6,500.
Cover at the start of the year
At 9 Market Street, City center, with a deductible of $1,000.
Policy fee $39.00 a year
Changes to that cover
Ring added at $5,000 May 5, 2026
Ring revalued to $6,500 Jun 6, 2026
The premium
Period Days Old yearly rate New yearly rate Difference
Apr 1, 2026 – May 4, 2026 34 $39.00 $39.00 $0.00
May 5, 2026 – Jun 5, 2026 32 $39.00 $100.60 +$5.40
Jun 6, 2026 – Mar 31, 2027 299 $183.14 $119.08 −$52.48
Premium for the year $110.00
Billed before this $157.08
Refund $47.08

4. Switched to new rates, from Jan 1, 2027
Hindsight Mutual Revised policy schedule Policy 1003, document 4 Issued Jan 11, 2027
Cy Nakamura 9 Market Street Policy year: Apr 1, 2026 – Mar 31, 2027
Why this supersedes document 3
Entered: Switched to new rates, from Jan 1, 2027.
Cover at the start of the year
At 9 Market Street, City center, with a deductible of $1,000.
Policy fee $39.00 a year
Changes to that cover
Ring added at $5,000 May 5, 2026
Ring revalued to $6,500 Jun 6, 2026
Switched to new rates Jan 1, 2027
The premium
Period Days Old yearly rate New yearly rate Difference
Apr 1, 2026 – May 4, 2026 34 $39.00 $39.00 $0.00
May 5, 2026 – Jun 5, 2026 32 $100.60 $100.60 $0.00
Jun 6, 2026 – Dec 31, 2026 209 $119.08 $119.08 $0.00
Jan 1, 2027 – Mar 31, 2027 90 $119.08 $1,000.00 +$217.21
Premium for the year $327.21
Billed before this $110.00
Charge $217.21

5. Switched to new rates, from Feb 1, 2027
Hindsight Mutual Revised policy schedule Policy 1003, document 5 Issued Feb 2, 2027
Cy Nakamura 9 Market Street Policy year: Apr 1, 2026 – Mar 31, 2027
Why this supersedes document 4
Entered: Switched to new rates, from Feb 1, 2027.
Cover at the start of the year
At 9 Market Street, City center, with a deductible of $1,000.
Policy fee $39.00 a year
Changes to that cover
Ring added at $5,000 May 5, 2026
Ring revalued to $6,500 Jun 6, 2026
Switched to new rates Jan 1, 2027
Switched to new rates Feb 1, 2027
The premium
Period Days Old yearly rate New yearly rate Difference
Apr 1, 2026 – May 4, 2026 34 $39.00 $39.00 $0.00
May 5, 2026 – Jun 5, 2026 32 $100.60 $100.60 $0.00
Jun 6, 2026 – Dec 31, 2026 209 $119.08 $119.08 $0.00
Jan 1, 2027 – Jan 31, 2027 31 $1,000.00 $1,000.00 $0.00
Feb 1, 2027 – Mar 31, 2027 59 $1,000.00 $139.10 −$139.16
Premium for the year $188.05
Billed before this $327.21
Refund $139.16

6. Switched to new rates, from Mar 31, 2027
Hindsight Mutual Revised policy schedule Policy 1003, document 6 Issued Feb 26, 2027
Cy Nakamura 9 Market Street Policy year: Apr 1, 2026 – Mar 31, 2027
Why this supersedes document 5
Entered: Switched to new rates, from Mar 31, 2027.
Cover at the start of the year
At 9 Market Street, City center, with a deductible of $1,000.
Policy fee $39.00 a year
Changes to that cover
Ring added at $5,000 May 5, 2026
Ring revalued to $6,500 Jun 6, 2026
Switched to new rates Jan 1, 2027
Switched to new rates Feb 1, 2027
Switched to new rates Mar 31, 2027
The premium
Period Days Old yearly rate New yearly rate Difference
Apr 1, 2026 – May 4, 2026 34 $39.00 $39.00 $0.00
May 5, 2026 – Jun 5, 2026 32 $100.60 $100.60 $0.00
Jun 6, 2026 – Dec 31, 2026 209 $119.08 $119.08 $0.00
Jan 1, 2027 – Jan 31, 2027 31 $1,000.00 $1,000.00 $0.00
Feb 1, 2027 – Mar 30, 2027 58 $139.10 $139.10 $0.00
Mar 31, 2027 1 $139.10 $119.08 −$0.06
Premium for the year $187.99
Billed before this $188.05
Refund $0.06

7. Corrected: Ring added at $5,000, from May 5, 2026
Hindsight Mutual Revised policy schedule Policy 1003, document 7 Issued Feb 27, 2027
Cy Nakamura 9 Market Street Policy year: Apr 1, 2026 – Mar 31, 2027
Why this supersedes document 6
Withdrawn: Ring added at $5,000, from May 5, 2026.
Entered: Ring added at $5,000, from May 5, 2026.
Brought back: Ring added at $6,500, from Jun 6, 2026.
Taken out: Ring revalued to $6,500, from Jun 6, 2026.
No longer made sense: Ring added at $6,500, from Jun 6, 2026. Dropped.
Cover at the start of the year
At 9 Market Street, City center, with a deductible of $1,000.
Policy fee $39.00 a year
Changes to that cover
Ring added at $5,000 May 5, 2026
Switched to new rates Jan 1, 2027
Switched to new rates Feb 1, 2027
Switched to new rates Mar 31, 2027
The premium
Period Days Old yearly rate New yearly rate Difference
Apr 1, 2026 – May 4, 2026 34 $39.00 $39.00 $0.00
May 5, 2026 – Jun 5, 2026 32 $100.60 $88.28 −$1.08
Jun 6, 2026 – Dec 31, 2026 209 $119.08 $88.28 −$17.63
Jan 1, 2027 – Jan 31, 2027 31 $1,000.00 $1,043.93 +$3.73
Feb 1, 2027 – Mar 30, 2027 58 $139.10 $88.28 −$8.08
Mar 31, 2027 1 $119.08 $88.28 −$0.08
Premium for the year $164.85
Billed before this $187.99
Refund $23.14

8. Withdrawn: Ring added at $5,000, from May 5, 2026
Hindsight Mutual Revised policy schedule Policy 1003, document 8 Issued Feb 28, 2027
Cy Nakamura 9 Market Street Policy year: Apr 1, 2026 – Mar 31, 2027
Why this supersedes document 7
Withdrawn: Ring added at $5,000, from May 5, 2026.
Brought back: Ring added at $6,500, from Jun 6, 2026.
Cover at the start of the year
At 9 Market Street, City center, with a deductible of $1,000.
Policy fee $39.00 a year
Changes to that cover
Ring added at $6,500 Jun 6, 2026
Switched to new rates Jan 1, 2027
Switched to new rates Feb 1, 2027
Switched to new rates Mar 31, 2027
The premium
Period Days Old yearly rate New yearly rate Difference
Apr 1, 2026 – May 4, 2026 34 $39.00 $39.00 $0.00
May 5, 2026 – Jun 5, 2026 32 $88.28 $39.00 −$4.32
Jun 6, 2026 – Dec 31, 2026 209 $88.28 $183.14 +$54.32
Jan 1, 2027 – Jan 31, 2027 31 $1,043.93 $1,155.35 +$9.47
Feb 1, 2027 – Mar 31, 2027 59 $88.28 $183.14 +$15.34
Premium for the year $239.66
Billed before this $164.85
Charge $74.81
