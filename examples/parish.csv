family,year,sons,daughters,complete,notes
John & Alice Thackray,1700,2,1,yes,
Robert & Joan Pellow,1703,0,3,yes,
Thomas & Mary Garland,1708,1,2,yes,
Henry & Ann Quill,1711,3,0,yes,
William & Grace Oddy,1715,?,2,yes,baptisms are illegible
Edward & Jane Marsh,1719,1,1,yes,
Richard & Sarah Venn,1724,0,0,yes,
Samuel & Ruth Tapley,1728,2,2,yes,
George & Ellen Thackray,1731,1,0,yes,
James & Martha Quill,1736,0,2,yes,
Peter & Susan Garland,1742,2,1,yes,
Joseph & Hannah Quill,1747,0,0,no,moved out of the parish
Daniel & Esther Marsh,1751,1,3,yes,
Isaac & Lydia Tapley,1758,3,1,yes,
Charles & Betty Thackray,1762,0,1,yes,
Matthew & Phoebe Garland,1769,2,0,yes,
Stephen & Dinah Marsh,c.1775,1,1,yes,page is torn
Francis & Amy Tapley,1780,1,2,yes,
Nathan & Lucy Tapley,1787,0,2,yes,
