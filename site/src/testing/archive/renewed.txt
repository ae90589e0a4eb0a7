1. Policy opened
Hindsight Mutual Policy schedule Policy 1001, document 1 Issued Mar 28, 2025
Ana 1 Elm Road Policy year: Apr 1, 2025 – Mar 31, 2026
Cover at the start of the year
At 1 Elm Road, Suburbs, with a deductible of $500.
Cello (Instrument), insured for $13,900 $208.50 a year
Bike (Bicycle), insured for $2,000 $120.00 a year
Policy fee $36.50 a year
The premium
Period Days Old yearly rate New yearly rate Difference
Apr 1, 2025 – Mar 31, 2026 365 $0.00 $365.00 +$365.00
Premium for the year $365.00
Billed before this $0.00
Charge $365.00

2. Policy renewed for Apr 1, 2026 – Mar 31, 2027
Hindsight Mutual Renewal schedule Policy 1001, document 2 Issued Mar 10, 2026
Ana 1 Elm Road Policy year: Apr 1, 2026 – Mar 31, 2027
Year 2: Apr 1, 2026 – Mar 31, 2027
Renewed (no rate differs from those the policy opened with).
Cover at the start of the year
At 1 Elm Road, Suburbs, with a deductible of $500.
Cello (Instrument), insured for $13,900 $208.50 a year
Bike (Bicycle), insured for $2,000 $120.00 a year
Policy fee $36.50 a year
The premium
Period Days Old yearly rate New yearly rate Difference
Apr 1, 2026 – Mar 31, 2027 365 $0.00 $365.00 +$365.00
Premium for the year $365.00
Billed before this $0.00
Difference +$365.00
In all Year 2 +$365.00
Net charge $365.00

3. Bike revalued to $1,500, from Aug 10, 2026
Hindsight Mutual Revised policy schedule Policy 1001, document 3 Issued Aug 12, 2026
Ana 1 Elm Road Policy year: Apr 1, 2026 – Mar 31, 2027
Why this supersedes document 2
Entered: Bike revalued to $1,500, from Aug 10, 2026.
Year 2: Apr 1, 2026 – Mar 31, 2027
Renewed (no rate differs from those the policy opened with).
Cover at the start of the year
At 1 Elm Road, Suburbs, with a deductible of $500.
Cello (Instrument), insured for $13,900 $208.50 a year
Bike (Bicycle), insured for $2,000 $120.00 a year
Policy fee $36.50 a year
Changes to that cover Bike revalued to $1,500 Aug 10, 2026
The premium
Period Days Old yearly rate New yearly rate Difference
Apr 1, 2026 – Aug 9, 2026 131 $365.00 $365.00 $0.00
Aug 10, 2026 – Mar 31, 2027 234 $365.00 $335.00 −$19.23
Premium for the year $345.77
Billed before this $365.00
Difference −$19.23
In all Year 2 −$19.23
Net refund $19.23

4. Policy renewed for Apr 1, 2027 – Mar 31, 2028
Hindsight Mutual Renewal schedule Policy 1001, document 4 Issued Feb 1, 2027
Ana 1 Elm Road Policy year: Apr 1, 2027 – Mar 31, 2028
Year 3: Apr 1, 2027 – Mar 31, 2028
Renewed at new rates (differing from those the policy opened with: City center at 150%; the fee at $40.00).
Cover at the start of the year
At 1 Elm Road, Suburbs, with a deductible of $500.
Cello (Instrument), insured for $13,900 $208.50 a year
Bike (Bicycle), insured for $1,500 $90.00 a year
Policy fee $40.00 a year
The premium
Period Days Old yearly rate New yearly rate Difference
Apr 1, 2027 – Mar 31, 2028 366 $0.00 $338.50 +$338.50
Premium for the year $338.50
Billed before this $0.00
Difference +$338.50
In all Year 3 +$338.50
Net charge $338.50

5. Moved to 9 Market Street, City center, from Jan 15, 2026
Hindsight Mutual Revised policy schedule Policy 1001, document 5 Issued Feb 3, 2027
Ana 9 Market Street Policy years: Apr 1, 2025 – Mar 31, 2028
Why this supersedes documents 1, 3 and 4
Entered: Moved to 9 Market Street, City center, from Jan 15, 2026.
Year 1: Apr 1, 2025 – Mar 31, 2026
Cover at the start of the year
At 1 Elm Road, Suburbs, with a deductible of $500.
Cello (Instrument), insured for $13,900 $208.50 a year
Bike (Bicycle), insured for $2,000 $120.00 a year
Policy fee $36.50 a year
Changes to that cover Moved to 9 Market Street, City center Jan 15, 2026
The premium
Period Days Old yearly rate New yearly rate Difference
Apr 1, 2025 – Jan 14, 2026 289 $365.00 $365.00 $0.00
Jan 15, 2026 – Mar 31, 2026 76 $365.00 $496.40 +$27.36
Premium for the year $392.36
Billed before this $365.00
Difference +$27.36
Year 2: Apr 1, 2026 – Mar 31, 2027
Renewed (no rate differs from those the policy opened with).
Cover at the start of the year
At 9 Market Street, City center, with a deductible of $500.
Cello (Instrument), insured for $13,900 $291.90 a year
Bike (Bicycle), insured for $2,000 $168.00 a year
Policy fee $36.50 a year
Changes to that cover Bike revalued to $1,500 Aug 10, 2026
The premium
Period Days Old yearly rate New yearly rate Difference
Apr 1, 2026 – Aug 9, 2026 131 $365.00 $496.40 +$47.16
Aug 10, 2026 – Mar 31, 2027 234 $335.00 $454.40 +$76.55
Premium for the year $469.48
Billed before this $345.77
Difference +$123.71
Year 3: Apr 1, 2027 – Mar 31, 2028
Renewed at new rates (differing from those the policy opened with: City center at 150%; the fee at $40.00).
Cover at the start of the year
At 9 Market Street, City center, with a deductible of $500.
Cello (Instrument), insured for $13,900 $312.75 a year
Bike (Bicycle), insured for $1,500 $135.00 a year
Policy fee $40.00 a year
The premium
Period Days Old yearly rate New yearly rate Difference
Apr 1, 2027 – Mar 31, 2028 366 $338.50 $487.75 +$149.25
Premium for the year $487.75
Billed before this $338.50
Difference +$149.25
In all Year 1 +$27.36 Year 2 +$123.71 Year 3 +$149.25
Net charge $300.32

6. Policy canceled, from Apr 1, 2026
Hindsight Mutual Revised policy schedule Policy 1001, document 6 Issued Feb 10, 2027
Ana 9 Market Street Policy years: Apr 1, 2026 – Mar 31, 2028
Why this supersedes document 5
Entered: Policy canceled, from Apr 1, 2026.
No longer made sense: Bike revalued to $1,500, from Aug 10, 2026. Dropped.
Year 2: Apr 1, 2026 – Mar 31, 2027
Renewed (no rate differs from those the policy opened with).
Cover at the start of the year
At 9 Market Street, City center, with a deductible of $500.
Cello (Instrument), insured for $13,900 $291.90 a year
Bike (Bicycle), insured for $2,000 $168.00 a year
Policy fee $36.50 a year
Changes to that cover Policy canceled Apr 1, 2026
The premium
Period Days Old yearly rate New yearly rate Difference
Apr 1, 2026 – Aug 9, 2026 131 $496.40 $0.00 −$178.16
Aug 10, 2026 – Mar 31, 2027 234 $454.40 $0.00 −$291.32
Premium for the year $0.00
Billed before this $469.48
Difference −$469.48
Year 3: Apr 1, 2027 – Mar 31, 2028
Renewed at new rates (differing from those the policy opened with: City center at 150%; the fee at $40.00).
Cover at the start of the year
The policy starts this year canceled. None of this is covered or charged for until it's reinstated.
At 9 Market Street, City center, with a deductible of $500.
Cello (Instrument), insured for $13,900 $312.75 a year
Bike (Bicycle), insured for $2,000 $180.00 a year
Policy fee $40.00 a year
The premium
Period Days Old yearly rate New yearly rate Difference
Apr 1, 2027 – Mar 31, 2028 366 $487.75 $0.00 −$487.75
Premium for the year $0.00
Billed before this $487.75
Difference −$487.75
In all Year 2 −$469.48 Year 3 −$487.75
Net refund $957.23

7. Withdrawn: Policy canceled, from Apr 1, 2026
Hindsight Mutual Revised policy schedule Policy 1001, document 7 Issued Feb 15, 2027
Ana 9 Market Street Policy years: Apr 1, 2026 – Mar 31, 2028
Why this supersedes document 6
Withdrawn: Policy canceled, from Apr 1, 2026.
Brought back: Bike revalued to $1,500, from Aug 10, 2026.
Year 2: Apr 1, 2026 – Mar 31, 2027
Renewed (no rate differs from those the policy opened with).
Cover at the start of the year
At 9 Market Street, City center, with a deductible of $500.
Cello (Instrument), insured for $13,900 $291.90 a year
Bike (Bicycle), insured for $2,000 $168.00 a year
Policy fee $36.50 a year
Changes to that cover Bike revalued to $1,500 Aug 10, 2026
The premium
Period Days Old yearly rate New yearly rate Difference
Apr 1, 2026 – Aug 9, 2026 131 $0.00 $496.40 +$178.16
Aug 10, 2026 – Mar 31, 2027 234 $0.00 $454.40 +$291.32
Premium for the year $469.48
Billed before this $0.00
Difference +$469.48
Year 3: Apr 1, 2027 – Mar 31, 2028
Renewed at new rates (differing from those the policy opened with: City center at 150%; the fee at $40.00).
Cover at the start of the year
At 9 Market Street, City center, with a deductible of $500.
Cello (Instrument), insured for $13,900 $312.75 a year
Bike (Bicycle), insured for $1,500 $135.00 a year
Policy fee $40.00 a year
The premium
Period Days Old yearly rate New yearly rate Difference
Apr 1, 2027 – Mar 31, 2028 366 $0.00 $487.75 +$487.75
Premium for the year $487.75
Billed before this $0.00
Difference +$487.75
In all Year 2 +$469.48 Year 3 +$487.75
Net charge $957.23

8. Name changed to Ana Ruiz, from Jun 1, 2027
Hindsight Mutual Revised policy schedule Policy 1001, document 8 Issued Feb 20, 2027
Ana 9 Market Street Policy year: Apr 1, 2027 – Mar 31, 2028
Why this supersedes document 7
Entered: Name changed to Ana Ruiz, from Jun 1, 2027.
Year 3: Apr 1, 2027 – Mar 31, 2028
Renewed at new rates (differing from those the policy opened with: City center at 150%; the fee at $40.00).
Cover at the start of the year
At 9 Market Street, City center, with a deductible of $500.
Cello (Instrument), insured for $13,900 $312.75 a year
Bike (Bicycle), insured for $1,500 $135.00 a year
Policy fee $40.00 a year
Changes to that cover Name changed to Ana Ruiz Jun 1, 2027
The premium
Period Days Old yearly rate New yearly rate Difference
Apr 1, 2027 – Mar 31, 2028 366 $487.75 $487.75 $0.00
Premium for the year $487.75
Billed before this $487.75
Difference $0.00
In all Year 3 $0.00
Nothing to pay $0.00
